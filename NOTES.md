# Notes

## Open questions about the spec
- **Should a weekend to ask for ever open later than 00:00?** Here it doesn't, as the owner laid down.
  So a weekend whose possession on offer opens at 00:00 on the Saturday gets no line, even if its
  Sunday is free. If every weekend is like that, every unmet fault is under "None found for".
- **Should a fault that's due early on a Saturday be asked for a week sooner?** Here it joins its own
  weekend first, as the owner laid down, and that possession then has to close before its limit. On a
  crowded line that cuts a weekend to an hour or two while other faults go under "None found for". With
  every other weekend of test/largest.py's job, 2027-02-27 gets 1.90 hours, and over 9,000 faults get
  no line.

## Rules that must always hold
1. A scheduled fault is treated in a possession that ends before any of its measures reaches its limit.
2. The work and travel in a possession never exceed its hours.
3. Each fault appears once, either in the plan or in the list of those that can't be met.
4. No fault is listed as unmet while a possession that ends in time still has room for it, or would
   have if its less urgent faults were taken out. Until the search's budget is spent, nor is one that
   would fit if one other fault went to another possession. Faults that are named in `for` are never
   taken out or moved.
5. The weekend that's named for an unmet fault is early enough, and no later one is. Unless it's marked
   "(past)" or "(after 2999)", a job file takes it and its hours, in place of any possession that it
   overlaps. It's marked "(past)" only if no possession that a job file takes could meet the fault.
6. Faults lie on the line, at whole metres of chainage, and never overlap.
7. The same job always gives the same faults, plan and picture.
8. A fault that's named in `for` is treated in that possession, or the job is refused.
9. If any or all of the printed weekends to ask for are added to the job, it's accepted, and every fault
   that they name is met.
10. Each unmet fault is in exactly one line of the weekends to ask for, counting "None found for".

## Other rules
- A measure that equals its limit has reached it. Measures grow at a steady rate from 00:00 on the day
  of the survey.
- The faults depend only on the seed and the line's length, and never on the limits or the weekends.
  None is shorter than 20 m.
- One tamping puts all of a fault's measures right, and the fault doesn't come back.
- There's one depot. The tamper leaves it when a possession opens, and is back there when it closes.
- A fault is tamped whole, in one possession. The tamper works toward higher chainage, and takes no
  time to set up or reverse.
- Apart from those named in `for`, the most urgent faults get the room first, even where it would have
  met several less urgent ones. Urgency goes by deadline, and then by chainage. A fault that has room
  may be moved to another possession, or lose its room to a more urgent one, but is never dropped for a
  less urgent one.
- The search for room is a quick one. README.md gives its limit.
- A fault goes where it adds the least travel, and to the latest such possession, unless it's moved to
  make room. So an early weekend may go unused, and a fault may be treated just before its limit.
- A fault that's over its limit at the survey is unmet. Its deadline is worked back from its growth,
  and the weekend that it needed is marked "(past)".
- A fault that doesn't fit is unmet even if it's due after the last weekend on offer.
- The weekend that a fault needs is the last on which a possession for it alone, from 00:00 on the
  Saturday, would close before its limit. That may be one that isn't on offer, is full or is past.
- A needed weekend is named by its Saturday. If the survey was on its Sunday, and a possession from
  00:00 that day would do, it's named by the Sunday.
- The reason "those in time are full" counts the hours that named faults take, like any others.
- The weekends to ask for are worked out from the latest back. A weekend's candidates are the unmet
  faults that need it without a mark, and those carried from the weekend after, the most urgent first.
  Its possession opens at 00:00 on the Saturday, or on the Sunday of the survey, and lasts the fewest
  hours, to two places, that treat its faults in one trip. A candidate joins if the possession would
  then close before all of its faults' limits and by the end of Monday, and overlap none on offer.
  Otherwise it's carried to the weekend before, unless all of that weekend is before the survey.
- Times have no zone, and clock changes are ignored. Hours are printed rounded up, and deadlines
  rounded down to the minute.
- The chart runs from the survey to the last unmet fault's deadline, but for at least 8 and at most 26
  weeks after the last possession closes, or after the survey if there's none. A deadline or a needed
  weekend outside that is drawn in the margin, so only the text gives its date.
- A ring that would touch its cross is drawn just above it, and so a little early. The cross moves
  down only where the ring would otherwise leave the chart, or where both are in a margin.
- A fault's line breaks off where it would run through the "Depot" label.
- `--svg` refuses to replace the job file.
