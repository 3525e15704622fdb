# Reviews

## 2027-01-07, of 5b60acf
Two small bugs. I found no unsafe plan, lost fault, wrong figure or panic.

### What I tried
- 10,000 drawn recordings against a separate model in exact fractions, with ties, tampings, shuffled
  rows, booking steps, Sunday surveys and the years 1901 to 2999. Some of the printed lines were added
  to each job, up to twice. The figures, deadlines, needed weekends and weekends to ask for all matched,
  and every plan kept rules 1 to 4 of NOTES.md.
- 1,000 generated jobs, with and without a step, and with all of their printed lines added.
- Odd steps, times, names, limits and cells. Recordings that were empty, cut short, doubled or linked,
  and `--svg` aimed at the inputs, through links, at standard output and at a full disk.
- The longest line, recordings of up to 99,999 faults, and two pictures in a browser.

### Bugs
**1. The search gives up on a 40 km line, and lists faults as unmet that one move would fit.** Make
`r.csv` with:

    awk 'BEGIN { print "fault,date,from_m,to_m,top,alignment,cant,twist"
      for (i = 1; i <= 1200; i++)
        printf "%d,2027-01-04,%d,%d,%.2f,1,1,1\n", i, 33*i, 33*i + 1 + i*7 % 32, 5 + i*389 % 1400 / 100 }' > r.csv

The job has 104 weekends like the one below, on each Saturday from 2027-01-09:

    { "length_m": 40000, "surveyed": "2027-01-04", "recording": "r.csv",
      "assumed_growth_mm_per_day": { "top": 0.015, "alignment": 0.001, "cant": 0.001, "twist": 0.001 },
      "tamper": { "working_m_per_hour": 250, "travel_km_per_hour": 30, "depot_m": 20000 },
      "limits_mm": { "top": 20, "alignment": 16, "cant": 14, "twist": 12 },
      "weekends": [{ "date": "2027-01-09", "opens": "22:00", "hours": 1 }] }

- Right answer: no fault is unmet that would fit if one other were moved. Rule 4 of NOTES.md promises
  that until the search's budget is spent, and README.md says that "only a crowded line of hundreds of
  kilometres" spends it.
- What it did: it plans 569 faults, and gives no sign that it stopped searching. Eight of the unmet
  ones would each fit after one move. F339 is listed with "those in time are full", but fits on
  2028-03-25 if F549 goes to 2027-12-04. Given that plan in `for`, the program accepts it, and plans 570.
  I saw the same with 800 faults on 60 km, and with 1,500 faults on 80 km and a year of weekends.

**2. A possession's date is printed over another label in the picture.** In examples/ashby.json, set
`surveyed` to 2027-01-09, and offer just two possessions on that day, of 4 hours each, opening at 00:00
and 08:00. Run it with `--svg`.

- Right answer: the first possession's date can be read, since the picture is to show which weekend
  treats each fault.
- What it did: "Sat 2027-01-09" and "before the survey" are drawn under 4 pixels apart, in 11-pixel
  type, and overprint each other. The report is right.

### For the owner to decide
- **Winning every weekend that's asked for can leave a planned fault unmet.** README.md says so. It
  happened in 5 of the 712 generated jobs that had lines to add, and the report doesn't point it out.
  Take the example's limits and survey, 60,000 m, seed 798, and its tamper with the depot at 30,000 m.
  Offer 6, 2, 6 and 3 hours on 2027-01-16, 02-27, 03-06 and 04-10. F9 is planned. Add all 17 lines, and
  F9 is unmet, and needs an 18th. Should a planner be able to keep a plan without naming every fault?
- **A booking step can leave a fault under "None found for" while most of its weekend is free.**
  NOTES.md says so. With a survey on Friday 2027-01-08, a short possession on offer at 04:00 the next
  day, and a fault of 0.76 hours that's due on the Wednesday, a step of 4 finds that Saturday and a step
  of 8 finds nothing. Eight hours on the Sunday would meet it. Should a line be able to open later?
- **A recording that's cut inside its last number is taken as whole.** Cut examples/kirkholm.csv before
  the 5 of F12's twist of `9.5`. The `9.` is read as 9 mm, and F12's deadline moves from 2027-02-05 to
  2027-04-12, with no warning. Should a last row with no line end be refused?
- **Naming very many faults is slow.** A recording of 99,999 faults with no weekends takes under a
  second, and about 22 seconds once its 70 printed lines are added. README.md doesn't give that case.

## 2027-01-07, again, of 82541b0
One small bug, which takes unlucky timing. I found no other wrong figure, unsafe plan or panic. The
code hasn't changed since the review above, so its two bugs are still open.

### What I tried
- 1,000 pictures against their reports: each fault's place, colour, weekend, deadline, ring and tip.
- Every label of over 300 pictures, measured in a browser. The only overlap was bug 2 above. No label
  left the picture on 2,100 more generated lines.
- 10,000 recordings of 4 to 9 faults, against a search of every packing.
- About 100 odd job files and recordings: repeated and misspelt fields, 64-bit seeds, other encodings,
  and what spreadsheets write. Each was read rightly or refused.
- Odd names for folders and recordings, `..` through a linked folder, a job file that's replaced while
  in use, and a picture whose saving fails partway, which leaves the old one whole.
- Recordings of up to 10,000 faults with just 1 to 26 possessions, which took 17 seconds at worst, and
  one of 1.4 million rows, which took under a second.

### Bugs
**1. A job file that's replaced as a run starts can be planned with another job's recording.** In a
copy of examples/, with the built program as `main`:

    head -2 kirkholm.csv > other.csv
    sed 's/kirkholm.csv/other.csv/; s/Kirkholm/Other/' kirkholm.json > other.json
    cp other.json job.json
    for i in $(seq 1000); do for j in kirkholm other; do cp $j.json t; mv t job.json; done; done &
    for i in $(seq 1000); do ./main job.json | head -2 | paste -s; done | sort | uniq -c

- Right answer: "Kirkholm branch" with its 3 faults, "Other branch" with its 1, or a refusal. The file
  is always one whole job or the other, and by rule 11 of NOTES.md every fault in the job's recording
  is planned, unmet or finished.
- What it did: 13 of the 1,000 runs gave "Kirkholm branch" with just the other recording's F3, so F12,
  F70 and F405 were nowhere. Another 6 gave "Other branch" with Kirkholm's faults. There's no warning,
  and the exit code is 0. A planner who saves by hand is very unlikely to meet it, but a script that
  reuses one job file could.

### For the owner to decide
- **A worse reading can put a deadline months later.** It follows from the rule on assumed growth. In
  examples/kirkholm.json, take a fault whose twist was 11 on 2026-12-05, and whose other measures stay
  at 5. If its twist is 11.02 on 2027-01-04, growth is assumed, and it's due on 2027-02-01. If it's
  11.03, growth is 0.001 mm a day, and it's due on 2027-08-17, for its cant. Should a hundredth of a
  millimetre be enough to set the assumed growth aside?
- **Offering every Saturday without `opens` leaves no weekend to ask for.** NOTES.md says that a line
  never opens later than 00:00, and that's also when a possession opens by default. Give
  examples/ashby.json 1 hour on each of 52 Saturdays from 2027-01-09. All 36 unmet faults are under
  "None found for", although each weekend has 71 hours free. So the question above, on opening later,
  matters even with no booking step.
- **On the night that the clocks go forward, the printed closing time is an hour early.** NOTES.md says
  that clock changes are ignored. Move the example's 2027-04-03 to 2027-03-27, and it plans 5.95 hours
  from "22:00 to Sun 2027-03-28 04:00". In Britain, those times are 5 hours apart. Should README.md warn
  that `hours` must be the time that really passes?
- **Even five faults can be packed so that one is needlessly unmet.** README.md says that the search
  is quick. Of my small recordings, 3,460 had an unmet fault, and 14 of those could have been met in
  full. Take a 20,000 m line with the example's survey and limits, and its tamper with the depot at
  10,000 m. F1 to F5 are at 0-300, 3500-3900, 7000-7300, 10000-10450 and 18500-18750 m. At the survey
  their tops are 16, 14, 16, 16 and 12 mm, with 0.1 mm a day assumed, and their other measures are 1 mm,
  with 0.01. Offer 3, 4 and 2 hours on 2027-01-09, 01-23 and 02-06. It asks for another weekend for F5,
  but meets all five when given `for` lists of [3, 5], [2, 4] and [1]. Should a small job be searched in
  full?
- **A job file that's reached through a link takes the recording beside the link.** With `latest.json`
  linked to `runs/kirkholm.json`, and an older kirkholm.csv beside the link, it plans the older faults.
  The report doesn't say which file it read. Should it?
