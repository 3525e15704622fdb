# Notes

## Rules that must always hold
1. A scheduled fault is treated in a possession that ends before any of its measures reaches its limit.
2. The work and travel in a possession never exceed its hours.
3. No fault is lost or repeated. Each is exactly one of planned, unmet or, in a recording, finished. Each
   unmet one is in exactly one line of the weekends to ask for, counting "None found for".
4. Faults lie on the line, at whole metres of chainage, and never overlap.
5. No fault is listed as unmet while a possession that ends in time still has room for it, or would
   have if its less urgent faults were taken out. Nor is one that would fit if one other fault went to
   another possession, unless the report says that the search stopped early.
6. A fault that's named in `for` is treated in that possession, or the job is refused. It's never taken
   out or moved to make room for another.
7. The weekend that's named for an unmet fault is early enough, and no later one is. Unless it's marked
   "(past)" or "(after 2999)", a job file takes it and its hours, in place of any possession that it
   overlaps. It's marked "(past)" only if no possession that a job file takes could meet the fault.
8. If any or all of the printed weekends to ask for are added to the job, it's accepted, and every fault
   that they name is met.
9. Every weekend to ask for lasts a whole number of booking steps, and the step changes nothing else.
10. From its latest reading on, no measure is forecast below that reading, or to grow more slowly than
    its assumed growth, or than it did from any earlier reading that counts to that one. While it's
    under its limit, a worse reading in that one's place never puts the fault's deadline later.
11. Rounding never moves a recorded fault's deadline.
12. The same job and recording always give the same faults, plan and picture, whatever the order of the
    recording's rows.
13. Each run plans one whole job with its own recording, or is refused. A recording that's cut inside a
    row is never planned.

## Other rules

### Faults and their deadlines
- A measure that equals its limit has reached it. Measures grow at a steady rate, and a deadline is the
  first whole second at which one has reached its limit.
- Generated faults depend only on the seed and the line's length, and never on the limits or the
  weekends. They grow from 00:00 on the day of the survey.
- A `tamped` row may be repeated.
- A recorded fault runs from the lowest `from_m` to the highest `to_m` of the readings that count. It
  may be 1 m long, and may touch another. A finished fault overlaps nothing.
- A new reading on a later date that's below the forecast puts the deadline later, even if it's higher
  than the one before.
- A fault that's over its limit at the survey is unmet, and its deadline is worked back from its growth.
  So a worse reading of a measure that's already over its limit may give a later deadline, though never
  one after that reading.
- The measure that's named for a recorded fault is the first to reach its limit, by however little. If
  measures tie, it's the first in the header. A limit is taken as it's written, to 15 digits or places.

### The plan
- One tamping puts all of a fault's measures right, and the fault doesn't come back.
- A fault is tamped whole, in one possession. The tamper works toward higher chainage, and takes no
  time to set up or reverse.
- Apart from those named in `for`, the most urgent faults get the room first, even where it would have
  met several less urgent ones. Urgency goes by deadline, and then by chainage.
- A fault goes where it adds the least travel, and to the latest such possession, unless it's moved to
  make room. So an early weekend may go unused, and a fault may be treated just before its limit.
- A fault that doesn't fit is unmet even if it's due after the last weekend on offer.
- The report says that the search stopped early whether or not a move would have helped. The picture
  doesn't say so.
- Times have no zone. Hours are printed rounded up, and deadlines rounded down to the minute.

### The weekends that unmet faults need
- The weekend that a fault needs may be one that isn't on offer, is full or is past. It's named by the
  Sunday of the survey only if a possession from 00:00 that day would do.
- The weekends to ask for are worked out from the latest back. A weekend's candidates are the unmet
  faults that need it without a mark, and those carried from the weekend after, the most urgent first.
  Its possession opens on the Saturday, or on the Sunday of the survey. A candidate joins if the
  possession, with all of its last step, would then close before all of its faults' limits and by the
  end of Monday, and overlap none on offer. Otherwise it's carried to the weekend before, unless all of
  that weekend is before the survey.
- A fault that's due early on a Saturday joins its own weekend first, and that possession then has to
  close before its limit, even if that leaves other faults under "None found for".

### The picture
- The chart runs from the survey to the last unmet fault's deadline, but for at least 8 and at most 26
  weeks after the last possession closes, or after the survey if there's none. A deadline or a needed
  weekend outside that is drawn in the margin, so only the text gives its date.
- A ring that would touch its cross is drawn just above it, and so a little early. The cross moves
  down only where the ring would otherwise leave the chart, or where both are in a margin.
- Recorded faults' labels are kept between the ends of the line, however crowded an end is.
- A fault's line breaks off where it would run through the "Depot" label.

### Files
- A recording's cells may be quoted, but not padded with spaces. A line of just spaces is blank, and
  blank lines may come before the header.
- A recording's name may have `..` in it, or be an absolute path. A job file that names one is read
  twice, so it can't be a pipe, and it's refused if it holds another job the second time. The recording
  is whatever file has that name just afterwards.
- A wrong line of a recording is reported before anything that's wrong with a fault. A last line with no
  line end is said to be cut short, whatever else is wrong with it. A CR alone isn't a line end.
- `--svg` refuses to replace the job file or its recording.
- An `--svg` that names a folder is refused before the job is read. So is one that ends in `/`, `/.` or
  `/..`, even if there's no such folder. For a link to a folder that the link itself is in, the exit
  code is the same, but the message is that access is denied.
