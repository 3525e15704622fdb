# Notes

## Open questions about the spec
- **Where does the tamper start?** The spec counts travel, but doesn't say from where. Here it leaves
  one depot when a possession opens, and has to be back there when it closes.
- **Which weekend would a fault "need"?** Here it's the last one on which a possession for that fault
  alone, opening at 00:00 on the Saturday, would close before the limit. It may be a weekend that
  wasn't offered, one that's full, or one that's already past.
- **Which faults give way when there isn't room for all?** Here the most urgent get the room first.

## Rules that must always hold
1. A scheduled fault is treated in a possession that ends before any of its measures reaches its limit.
2. The work and travel in a possession never exceed its hours.
3. Each fault appears once, either in the plan or in the list of those that can't be met.
4. No fault is listed as unmet while a possession that ends in time still has room for it.
5. The weekend that's named for an unmet fault is early enough, and no later one is.
6. Faults lie on the line, at whole metres of chainage, and never overlap.
7. The same job always gives the same faults, plan and picture.
