# Notes

## Open questions about the spec
There are none.

## Rules that must always hold
1. Changing foster homes never restarts a stay, whether it's written as a move or a placement. Nor
   does a placement ever start a stay on the day that the animal's last one ended.
2. An animal that's still waiting is never counted as an outcome, and its days so far always count.
3. An animal that left for another reason is never counted as adopted, or as still having a chance.
4. The counts under the axis match the records exactly.
5. A median wait is printed only if the adoption curve reaches one half, and it's the first day
   that the curve does.
6. Records that contradict each other are reported by line. They're never guessed at or dropped.
7. A row with an event before 1980, a birth before 1910 or a placement with no home is always
   refused, by its line, even if it's after the as-of date.
8. While any animal in a group is waiting, no figure, line or band for that group reaches past its
   span, or past its longest stay if that animal is still waiting. Where an estimate ends only
   decides which figures are shown, and never changes one.
9. Every stay is counted exactly once: left out, before or since. `--from` and `--split` never
   change a stay's length or outcome, who's listed as a resident, or a resident's figures.
10. Valid CSV gives the same figures whatever its ignored columns hold, and wherever it has blank
    rows.
11. A file that begins with a header of records is never saved over.

## Other rules
Reading the records:
- Blank rows are skipped. A row with only a note, in an ignored column, isn't blank, and is refused
  for its missing id. Any row that isn't blank needs as many cells as the header.
- A row with several faults is reported once. A placement's missing home comes after a fault in the
  row's width, id or date, and before one in the animal's details.
- Case doesn't matter in a species, but it does in an animal's id. Any other difference, as in "cat"
  and "cats", makes another species.
- If an animal's rows give different names, the last in the file is used.

Stays:
- An adoption counts though the animal comes back. The second stay is counted from day 0, so the
  counts are of stays, and one animal can have several.
- A move that names no home leaves the home blank.
- If a roster leaves out an adoption between two placements, they count as one long stay.
- Only the first of an animal's events that can't follow the earlier ones is reported, with its line
  and the animal's id.
- The as-of date is never later than today, so a record in the future doesn't set it. Events after
  it are left out, with a warning, and aren't checked for contradictions. Their rows may still give
  a species, a birth date or a name.

Figures:
- The age groups are under 1 year, 1 to 7 years, 8 years and up and, for an animal with no birth
  date, "age unknown". One that was born on February 29 has its birthday on March 1 in other years.
- Shares are rounded down, so 50% is only shown once a curve has reached one half.
- A resident can have a median ahead when its whole group has no median, and the other way around.
- "Based on" is marked "only" if it's fewer than 10 stays.
- In the daily CSV, the outcomes' counts are for that day alone, `waiting` is those whose wait so
  far ends on it, and the shares are totals up to its end.
- In the chart, a resident's id and name share a column, so a long id leaves no room for the name.

`--from` and `--split`:
- Empty groups aren't shown, and within an age, `before` comes first.
- Each option adds a line near the top of the summary and the chart, even if no stay is left out.
  The totals, the chart's axis and the daily CSV cover only the kept stays.
- The records are checked in full before `--from` is refused for keeping no stay, and that comes
  before `--split` is refused for an empty period. A date that can't be read is refused before the
  records are opened, like any other option that can't be read.
- The chart has each species' changes below its animals remaining, or says that it has none. An
  age's two plots of outcomes are side by side, with a gap for a period that has no stays.

Saving:
- The chart and the daily CSV are never saved over each other. That's refused before anything is
  saved, unless the clash only shows once the chart exists, as with a link to it.
- A header protects its file even if the name of an extra column isn't UTF-8. A file that can't be
  read isn't replaced either, since it may hold records.
