<style>
  text { font: 11px sans-serif; fill: #2b3440; }
  .title { font-size: 22px; font-weight: bold; }
  .heading { font-size: 13px; font-weight: bold; }
  .summary { font-size: 13px; }
  .quiet { fill: #6b7480; }
  .small { font-size: 10px; }
  .middle { text-anchor: middle; }
  .end { text-anchor: end; }
  .tinted { fill: currentColor; font-weight: bold; }
  .panel { fill: #f3f4f1; }
  .grid { stroke: #dfe1dc; }
  .rail { stroke: #2b3440; stroke-width: 1.5; }
  .solid { fill: currentColor; }
  .pale { fill: currentColor; opacity: 0.3; }
  .line { stroke: currentColor; fill: none; }
  .faint { stroke: currentColor; fill: none; opacity: 0.3; }
  .bold { stroke: currentColor; fill: none; stroke-width: 2; }
  .dashed { stroke: currentColor; fill: none; stroke-dasharray: 4 3; }
  .ring { stroke: currentColor; fill: #ffffff; stroke-width: 1.5; }
  .blue { color: #1f6fb5; }
  .green { color: #1a936f; }
  .amber { color: #c98a00; }
  .violet { color: #7b4fb8; }
  .teal { color: #0f9bb0; }
  .brown { color: #8a6240; }
  .olive { color: #5c7a1e; }
  .red { color: #d62839; }
  .ink { color: #2b3440; }
</style>
