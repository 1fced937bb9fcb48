# Reviews

## 2027-01-08, after placements were added

One bug was found, in reading the file. No figure was wrong for records that were right.

### Tried
- 1,200 random shelters with placements, repeat stays, ties and leap-day births, with and without
  `--from`, `--split` and `--days`, against a new model in exact fractions. The exit codes all
  agreed. So did the 983 accepted runs' summary tables, daily CSVs and counts under the axis, and,
  with `--days`, each curve's end.
- Odd files: empty, cut short, doubled, not UTF-8, with other separators, and with quotes, markup,
  formulas or control characters in cells. Extreme dates and options, and the program's own CSV as
  its input.
- Saving over the records by name, by link and through standard input, one file for both outputs,
  a missing folder and a full output.
- 500,000 animals (1.5 s), and 100,000 over 46 years with very long stays (4.7 s).
- The example's split chart, in a browser.

### Bug: a short, valid file is refused because of what its notes say
```csv
animal,date,event,species,notes
C1,2026-01-05,intake,cat,"Jan 5; vaccinated
Jan 12; spayed
Jan 19; stitches out
Jan 26; weighed"
C1,2026-02-04,adoption,,
```

- **Right answer:** one stay, adopted after 30 days. This is valid CSV, as a spreadsheet saves a cell
  of several lines, and README.md says that extra columns are ignored. With colons in place of the
  semicolons, the program gives that answer.
- **What it did:** it printed no summary, and exited with 1, saying `line 1: the header has no
  "animal" column`, and the same for `date`, `event` and `species`. All four are there, and nothing
  points to the note.
- **How far it goes:** the example's first 14 records are refused too if each has a two-line note
  with a semicolon on each line. Tabs in the notes do the same, and so do commas in the notes of a
  file that's separated by semicolons. No such file of 18 records or more was refused.

### For the owner to decide
Each of these follows README.md or NOTES.md, but gives a misleading answer, or loses data, with no
warning. The rows are under the header `animal,date,event,species,home`, and those of 1 and 3 were
run with `--as-of 2026-09-01`.

1. **In a newest-first roster, one day's rows are read backwards, and placements hide it.** Should
   such a day be refused, or warned of?
   - `C1,2026-03-01,adoption,,` / `C1,2026-03-01,placement,,Kim` / `C1,2026-01-01,placement,cat,Lee`.
     The adopted cat gets a second stay, and is listed as waiting for 184 days. With `move` in the
     middle row, the file is refused.
   - `C1,2026-03-01,placement,,Kim` / `C1,2026-03-01,return,,` / `C1,2026-01-11,adoption,,` /
     `C1,2026-01-01,placement,cat,Lee`. The cat has been with Kim for 184 days, but is counted as
     returned on day 0, and nobody is shown as waiting.
2. **A change of homes that's written as a return and a placement restarts the stay.**
   `C1,2026-01-01,placement,cat,Lee` / `C1,2026-04-01,return,,` / `C1,2026-04-01,placement,,Kim` /
   `C1,2026-04-11,adoption,,`. A wait of 100 days becomes two stays, with a median of 10 days. The
   ticket makes a placement after a return a new stay, but SPEC.md says that changing homes never
   restarts one. Should a return and a placement on one day be a move?
3. **A slip in a placement's id makes up an animal, if the row gives a species.**
   `C1,2026-01-01,placement,cat,Lee` / `c1,2026-02-01,placement,cat,Kim` / `C1,2026-03-01,adoption,,`.
   `c1` is listed as waiting for 212 days. With `move`, it's refused. Two ids that look the same,
   with an accent typed in two ways, are two animals as well. Should such near matches be warned of?
4. **An adopter's return that's entered twice ends the stay that it began.** After an adoption, two
   rows of `C1,2026-03-01,return,,` count a waiting cat as returned on day 0, so it's never listed as
   a resident. Should a row that repeats another be refused?
5. **An adoption that's missing between two placements joins two stays.** Placements on 2025-01-01
   and 2026-01-01, and an adoption 10 days later, give one wait of 375 days. NOTES.md asks about this.
6. **Filtered records can be saved over.** `grep -v dog records.csv | tmp/main - --daily records.csv`
   replaces the records with the daily figures, and exits with 0. Should a file that begins with a
   header of records never be replaced?
7. **A wrong date inside the limits is used.** 2016 for 2026 gave a median wait of 3,663 days, and a
   placeholder birth date of 1970-01-01 put a cat in "8 years and up". README.md warns of both.
