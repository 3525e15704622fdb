# Notes

## Open questions about the spec
- **Where does the tamper start?** The spec counts travel, but doesn't say from where. Here it leaves
  one depot when a possession opens, and has to be back there when it closes.
- **Which weekend would a fault "need"?** Here it's the last one on which a possession for that fault
  alone, opening at 00:00 on the Saturday, would close before the limit. It may be a weekend that
  wasn't offered, one that's full, or one that's already past. If that possession would take more
  than the 72 hours that a job file allows, no weekend would do, and the fault is listed as needing
  "more than a weekend".
- **Which faults give way when there isn't room for all?** Here the most urgent get the room first,
  even where that room would have met several less urgent faults.

## Rules that must always hold
1. A scheduled fault is treated in a possession that ends before any of its measures reaches its limit.
2. The work and travel in a possession never exceed its hours.
3. Each fault appears once, either in the plan or in the list of those that can't be met.
4. No fault is listed as unmet while a possession that ends in time still has room for it, or would
   have if its less urgent faults were taken out. Until the search's budget is spent, nor is one that
   would fit if one other fault went to another possession.
5. The weekend that's named for an unmet fault is early enough, and no later one is. Unless it's marked
   "(past)" or "(after 2999)", a job file takes it and its hours, in place of any possession that it
   overlaps. It's marked "(past)" only if no possession that a job file takes could meet the fault.
6. Faults lie on the line, at whole metres of chainage, and never overlap.
7. The same job always gives the same faults, plan and picture.

## Other rules
- A measure that equals its limit has reached it. Measures grow at a steady rate from 00:00 on the day
  of the survey.
- The faults depend only on the seed and the line's length, and never on the limits or the weekends.
  None is shorter than 20 m.
- One tamping puts all of a fault's measures right, and the fault doesn't come back.
- A fault is tamped whole, in one possession. The tamper works toward higher chainage, and takes no
  time to set up or reverse.
- Faults are offered room in order of deadline, and then of chainage. One that has room may be moved
  to another possession, or lose its room to a more urgent one, but is never dropped for a less urgent
  one.
- A fault goes where it adds the least travel, and to the latest such possession, unless it's moved to
  make room. So an early weekend may go unused, and a fault may be treated just before its limit.
- A fault that doesn't fit is listed as unmet even if its deadline is after the last weekend on offer.
- A fault that's over its limit at the survey is unmet. Its deadline is worked back from its growth,
  and the weekend that it needed is marked "(past)".
- A needed weekend is named by its Saturday. If the survey was on its Sunday, and a possession from
  00:00 that day would do, it's named by the Sunday.
- Times have no zone, and clock changes are ignored. Hours are printed rounded up, and deadlines
  rounded down to the minute.
- `--svg` refuses to replace the job file.
