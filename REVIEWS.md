# Reviews

## 2027-01-07, of 5b60acf
Two small bugs. I found no unsafe plan, lost fault, wrong figure or panic.

### What I tried
- 10,000 drawn recordings against a separate model in exact fractions, with ties, tampings, shuffled
  rows, booking steps, Sunday surveys and the years 1901 to 2999. Some of the printed lines were added
  to each job, up to twice. The figures, deadlines, needed weekends and weekends to ask for all matched,
  and every plan kept rules 1 to 4 of NOTES.md.
- 1,000 generated jobs, with and without a step, and with all of their printed lines added.
- Odd steps, times, names, limits and cells. Recordings that were empty, cut short, doubled or linked,
  and `--svg` aimed at the inputs, through links, at standard output and at a full disk.
- The longest line, recordings of up to 99,999 faults, and two pictures in a browser.

### Bugs
**1. The search gives up on a 40 km line, and lists faults as unmet that one move would fit.** Make
`r.csv` with:

    awk 'BEGIN { print "fault,date,from_m,to_m,top,alignment,cant,twist"
      for (i = 1; i <= 1200; i++)
        printf "%d,2027-01-04,%d,%d,%.2f,1,1,1\n", i, 33*i, 33*i + 1 + i*7 % 32, 5 + i*389 % 1400 / 100 }' > r.csv

The job has 104 weekends like the one below, on each Saturday from 2027-01-09:

    { "length_m": 40000, "surveyed": "2027-01-04", "recording": "r.csv",
      "assumed_growth_mm_per_day": { "top": 0.015, "alignment": 0.001, "cant": 0.001, "twist": 0.001 },
      "tamper": { "working_m_per_hour": 250, "travel_km_per_hour": 30, "depot_m": 20000 },
      "limits_mm": { "top": 20, "alignment": 16, "cant": 14, "twist": 12 },
      "weekends": [{ "date": "2027-01-09", "opens": "22:00", "hours": 1 }] }

- Right answer: no fault is unmet that would fit if one other were moved. Rule 4 of NOTES.md promises
  that until the search's budget is spent, and README.md says that "only a crowded line of hundreds of
  kilometres" spends it.
- What it did: it plans 569 faults, and gives no sign that it stopped searching. Eight of the unmet
  ones would each fit after one move. F339 is listed with "those in time are full", but fits on
  2028-03-25 if F549 goes to 2027-12-04. Given that plan in `for`, the program accepts it, and plans 570.
  I saw the same with 800 faults on 60 km, and with 1,500 faults on 80 km and a year of weekends.

**2. A possession's date is printed over another label in the picture.** In examples/ashby.json, set
`surveyed` to 2027-01-09, and offer just two possessions on that day, of 4 hours each, opening at 00:00
and 08:00. Run it with `--svg`.

- Right answer: the first possession's date can be read, since the picture is to show which weekend
  treats each fault.
- What it did: "Sat 2027-01-09" and "before the survey" are drawn under 4 pixels apart, in 11-pixel
  type, and overprint each other. The report is right.

### For the owner to decide
- **Winning every weekend that's asked for can leave a planned fault unmet.** README.md says so. It
  happened in 5 of the 712 generated jobs that had lines to add, and the report doesn't point it out.
  Take the example's limits and survey, 60,000 m, seed 798, and its tamper with the depot at 30,000 m.
  Offer 6, 2, 6 and 3 hours on 2027-01-16, 02-27, 03-06 and 04-10. F9 is planned. Add all 17 lines, and
  F9 is unmet, and needs an 18th. Should a planner be able to keep a plan without naming every fault?
- **A booking step can leave a fault under "None found for" while most of its weekend is free.**
  NOTES.md says so. With a survey on Friday 2027-01-08, a short possession on offer at 04:00 the next
  day, and a fault of 0.76 hours that's due on the Wednesday, a step of 4 finds that Saturday and a step
  of 8 finds nothing. Eight hours on the Sunday would meet it. Should a line be able to open later?
- **A recording that's cut inside its last number is taken as whole.** Cut examples/kirkholm.csv before
  the 5 of F12's twist of `9.5`. The `9.` is read as 9 mm, and F12's deadline moves from 2027-02-05 to
  2027-04-12, with no warning. Should a last row with no line end be refused?
- **Naming very many faults is slow.** A recording of 99,999 faults with no weekends takes under a
  second, and about 22 seconds once its 70 printed lines are added. README.md doesn't give that case.
