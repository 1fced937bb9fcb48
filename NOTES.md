# Notes

## Open questions about the spec
- Is a row blank if it has only a note, in an ignored column? Rule 16 could be read that way. For
  now it's refused for its missing id, since it may be a record that was typed in the wrong place.

## Rules that must always hold
1. Changing foster homes never restarts a stay, whether it's written as a move or a placement.
2. An animal that's still waiting is never counted as an outcome, and its days so far always count.
3. An animal that left for another reason is never counted as adopted, or as still having a chance.
4. The counts under the axis match the records exactly.
5. A median wait is printed only if the adoption curve reaches one half, and it's the first day
   that the curve does.
6. Records that contradict each other are reported by line. They're never guessed at or dropped.
7. No estimate reaches beyond a group's longest stay while that animal is still waiting.
8. While any animal in a group is waiting, no figure, line or band for that group reaches past its
   span, the days from the start of its earliest stay to the as-of date.
9. Where an estimate ends only decides which figures are shown. It never changes one.
10. Records with an event before 1980 or a birth before 1910 are always refused, by line.
11. Every stay is counted exactly once: left out, before or since. `--from` and `--split` never
    change its length or outcome.
12. `--from` and `--split` never change who's listed as a resident, or a resident's figures.
13. Without `--from` and `--split`, nothing of theirs is in a summary, a chart or a CSV, not even
    an unused style.
14. A placement with no home is always refused, by its line, even if it's after the as-of date.
15. Accepting placements changes no summary, chart or CSV of records that have none.
16. Valid CSV gives the same figures whatever its ignored columns hold, and wherever it has blank
    rows.
17. A file that begins with a header of records is never saved over.
18. A placement never starts a stay on the day that the animal's last stay ended.

## Other rules
- Both kinds of return are accepted. A return of an animal in care, to its owner or the shelter,
  ends its stay. A return after an adoption starts a new stay.
- An adoption counts though the animal comes back. The second stay is counted from day 0, so the
  counts are of stays, and one animal can have several.
- `death` is accepted as one more reason for leaving.
- The age groups are under 1 year, 1 to 7 years, and 8 years and up, on the day that the stay began.
- A long-term resident has waited 90 days, unless the user chooses another number.
- A resident's median ahead needs only the curve of its group's longer stays to reach one half. So
  it can have one when its whole group has no median, and the other way around.
- Waits are counted up to the latest record that isn't in the future, unless the user gives a date.
  Events after that date are left out, with a warning, though their rows may still give a species,
  a birth date or a name. The date can't be later than today.
- One animal's rows for one day happen in the file's order, even in a newest-first file.
- Once an adoption, a return or a transfer has ended a stay, an intake starts a new one, and so does
  a placement on a later day. Nothing follows a death.
- A placement after an adopter's return continues the stay that the return began. One that names the
  home that the animal is already in changes nothing.
- If a roster leaves out an adoption between two placements, they count as one long stay.
- A row with several faults is reported once. A placement's missing home comes after a fault in the
  row's width, id or date, and before one in the animal's details.
- Only the first of an animal's events that can't follow the earlier ones is reported, with its line
  and the animal's id. Events after the as-of date aren't checked for that.
- An animal that was born on February 29 has its birthday on March 1 in other years.
- Shares are rounded down, so 50% is only shown once a curve has reached one half.
- An estimate of the wait ahead is marked "only" if it comes from fewer than 10 stays.
- An animal that leaves on a day still counts as remaining on that day, and so does one whose wait
  so far is exactly that long.
- Blank rows are skipped. Any other row needs as many cells as the header.
- If an animal's rows give different names, the last in the file is used. A move that names no home
  leaves the home blank.
- In the chart, a resident's id and name share a column, so a long id leaves no room for the name.
- Animals with no birth date form their own group, "age unknown". Case doesn't matter in a species,
  but it does in an animal's id. Any other difference, as in "cat" and "cats", makes another species.
- In the daily CSV, the outcomes' counts are for that day alone, `waiting` is those whose wait so
  far ends on it, and the shares are totals up to its end.
- The chart and the daily CSV are never saved over each other. That's refused before anything is
  saved, unless the clash only shows once the chart exists, as with a link to it.
- A header protects its file even if the name of an extra column isn't UTF-8. A file that can't be
  read isn't replaced either, since it may hold records.
- With `--split`, a group is a species, age and period. Empty groups aren't shown, and within an
  age, `before` comes first. A `before` group's span still runs to the as-of date.
- `--from` and `--split` each add a line near the top of the summary and the chart, even if no stay
  is left out. The totals, the chart's axis and the daily CSV cover only the kept stays.
- The records are checked in full before `--from` is refused for keeping no stay, and that comes
  before `--split` is refused for an empty period. A date that can't be read is refused before the
  records are opened, like any other option that can't be read.
- The chart has each species' changes below its animals remaining, or says that it has none. An
  age's two plots of outcomes are side by side, with a gap for a period that has no stays.
