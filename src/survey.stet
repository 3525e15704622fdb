// Stands in for a track recording run: it makes up a line's faults from noise.
import extra/perlin
import ./fault { Chainage, Fault, SurveyTime, are_along_the_line }
import ./geometry { Geometry }

// Track that's rougher than this is a fault, unless the stretch is too short to be worth tamping.
const fault_roughness = 0.5
const shortest_fault = 20

// A middling site's deviations in millimetres, and their growth in millimetres a day.
const typical_measures = Geometry { top: 10.5, alignment: 8.0, cant: 7.0, twist: 6.0 }
const typical_growth = Geometry { top: 0.06, alignment: 0.045, cant: 0.04, twist: 0.035 }

// The noise is sampled along the line. Each quantity reads its own lane of it, and the lanes are
// far enough apart to be unrelated.
const lane_width = 100_000.0

type Track { seed: u64 }

fn Track.noise(
  self,
  lane: Int,
  wavelength: F64,
  chainage: Int,
  octaves: perlin.Octaves = 1,
) -> F64 {
  claim -1.0 <= result <= 1.0

  noise = perlin.Noise { grid_spacing: wavelength, seed: @seed, octaves }
  value = noise.sample(F64(chainage), (F64(lane) + 0.37) * lane_width)

  // perlin documents this range, but doesn't prove it, and every fault's growth depends on it.
  value.max_ignoring_nan(-1.0).min_ignoring_nan(1.0)
}

// From -1 for rock to 1 for wet clay. Soft ground has more faults, and they grow faster.
fn Track.softness(self, chainage: Int) -> F64 { @noise(0, 9_000.0, chainage) }

fn Track.roughness(self, chainage: Int) -> F64 {
  @noise(1, 520.0, chainage, octaves: 2) + 0.2 * @softness(chainage)
}

fn Track.fault(self, number: Int, start: Chainage, end: Chainage, surveyed: SurveyTime) -> Fault {
  require start < end

  // Whatever the noise, the measures and their growth are in the ranges that a Fault allows.
  claim never panics except [perlin.Noise.sum_octaves]

  middle = (start + end) / 2
  size = Geometry.by(measure => 1.0 + 0.5 * @noise(2 + Int(measure), 700.0, middle))
  pace = Geometry.by(measure => 1.0 + 0.8 * @noise(6 + Int(measure), 1_100.0, middle))
  growth = typical_growth * pace * (1.0 + 0.5 * @softness(middle))
  Fault { number, start, end, surveyed, forecast: :generated(typical_measures * size, growth) }
}

// Returns the faults in order of chainage, numbered from 1. They depend on the seed alone, and not
// on the limits or the weekends, so that a planner can try several plans for the same line.
pub fn find_faults(length: Chainage, seed: u64, surveyed: SurveyTime) -> List<Fault> uses nothing {
  claim every at, fault in result { fault.number == at + 1 and fault.end <= length }
  claim every fault in result { fault.end - fault.start >= 20 and fault.surveyed == surveyed }
  claim every at in 1..result.size { result[at - 1].end < result[at].start }
  claim are_along_the_line(result)

  track = Track { seed }
  var faults = List<Fault>(), start = 0
  for metre in 0..=length {
    invariant every fault in faults { fault.end < start }

    if metre < length and track.roughness(metre) > fault_roughness { continue }
    if metre - start >= shortest_fault {
      faults.push(track.fault(faults.size + 1, start, metre, surveyed))
    }

    start = metre + 1
  }

  faults
}
