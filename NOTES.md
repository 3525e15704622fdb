# Notes

## Open questions about the spec
- **Should adding the needed weekend to the job always meet its fault?** Here it doesn't. The hours are
  for that fault alone, and the job is planned afresh, so other faults may take them. In the example,
  F14, F12 and F49 all need 2027-07-31, and F49's 2.01 hours go to the other two. In generated jobs
  this happened to 208 of 918 needs, and in 24 of those no more urgent fault was unmet. The
  alternatives are to list the total that each weekend needs, or to let a job file reserve a
  possession for a fault.
- **How hard should it search before it says that a fault can't be met?** Here the search is quick, and
  misses some plans. Of 2,000 generated jobs, 319 had a fault unmet for lack of room. Simulated
  annealing, at up to a second a fault, found room for the most urgent such fault in 83 of them,
  and for all such faults in 22. One is 40 km with seed 162, a tamper at 300 m and 40 km an hour from
  18,843 m, and 6, 8 and 7 hours from 22:00 on 2027-01-30, 02-20 and 03-13, with the example's survey
  and limits. For the same reason, adding a weekend sometimes leaves more faults unmet.
- **Is a fault that's due after the last weekend on offer one that "can't be met"?** Here it is, if it
  doesn't fit, as are all five in the example. They could be listed apart, as work for a later plan.
- **Where does the tamper start?** The spec counts travel, but doesn't say from where. Here it leaves
  one depot when a possession opens, and has to be back there when it closes.
- **Which weekend would a fault "need"?** Here it's the last one on which a possession for that fault
  alone, opening at 00:00 on the Saturday, would close before the limit. It may be a weekend that
  wasn't offered, one that's full, or one that's already past. If that possession would take more
  than the 72 hours that a job file allows, no weekend would do, and the fault is listed as needing
  "more than a weekend".
- **Which faults give way when there isn't room for all?** Here the most urgent get the room first,
  even where that room would have met several less urgent faults.

## Rules that must always hold
1. A scheduled fault is treated in a possession that ends before any of its measures reaches its limit.
2. The work and travel in a possession never exceed its hours.
3. Each fault appears once, either in the plan or in the list of those that can't be met.
4. No fault is listed as unmet while a possession that ends in time still has room for it, or would
   have if its less urgent faults were taken out. Until the search's budget is spent, nor is one that
   would fit if one other fault went to another possession.
5. The weekend that's named for an unmet fault is early enough, and no later one is. Unless it's marked
   "(past)" or "(after 2999)", a job file takes it and its hours, in place of any possession that it
   overlaps. It's marked "(past)" only if no possession that a job file takes could meet the fault.
6. Faults lie on the line, at whole metres of chainage, and never overlap.
7. The same job always gives the same faults, plan and picture.

## Other rules
- A measure that equals its limit has reached it. Measures grow at a steady rate from 00:00 on the day
  of the survey.
- The faults depend only on the seed and the line's length, and never on the limits or the weekends.
  None is shorter than 20 m.
- One tamping puts all of a fault's measures right, and the fault doesn't come back.
- A fault is tamped whole, in one possession. The tamper works toward higher chainage, and takes no
  time to set up or reverse.
- Faults are offered room in order of deadline, and then of chainage. One that has room may be moved
  to another possession, or lose its room to a more urgent one, but is never dropped for a less urgent
  one.
- A fault goes where it adds the least travel, and to the latest such possession, unless it's moved to
  make room. So an early weekend may go unused, and a fault may be treated just before its limit.
- A fault that's over its limit at the survey is unmet. Its deadline is worked back from its growth,
  and the weekend that it needed is marked "(past)".
- A needed weekend is named by its Saturday. If the survey was on its Sunday, and a possession from
  00:00 that day would do, it's named by the Sunday.
- Times have no zone, and clock changes are ignored. Hours are printed rounded up, and deadlines
  rounded down to the minute.
- The chart runs from the survey until eight weeks after the last possession. A deadline or a needed
  weekend outside that is drawn in the margin, so only the text gives its date.
- `--svg` refuses to replace the job file.
