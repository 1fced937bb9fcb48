# Reviews

## 2027-01-08, after placements were added

One bug was found, in reading the file. No figure was wrong for records that were right.

### Tried
- 1,200 random shelters with placements, repeat stays, ties and leap-day births, with and without
  `--from`, `--split` and `--days`, against a new model in exact fractions. The exit codes all
  agreed. So did the 983 accepted runs' summary tables, daily CSVs and counts under the axis, and,
  with `--days`, each curve's end.
- Odd files: empty, cut short, doubled, not UTF-8, with other separators, and with quotes, markup,
  formulas or control characters in cells. Extreme dates and options, and the program's own CSV as
  its input.
- Saving over the records by name, by link and through standard input, one file for both outputs,
  a missing folder and a full output.
- 500,000 animals (1.5 s), and 100,000 over 46 years with very long stays (4.7 s).
- The example's split chart, in a browser.

### Bug: a short, valid file is refused because of what its notes say
```csv
animal,date,event,species,notes
C1,2026-01-05,intake,cat,"Jan 5; vaccinated
Jan 12; spayed
Jan 19; stitches out
Jan 26; weighed"
C1,2026-02-04,adoption,,
```

- **Right answer:** one stay, adopted after 30 days. This is valid CSV, as a spreadsheet saves a cell
  of several lines, and README.md says that extra columns are ignored. With colons in place of the
  semicolons, the program gives that answer.
- **What it did:** it printed no summary, and exited with 1, saying `line 1: the header has no
  "animal" column`, and the same for `date`, `event` and `species`. All four are there, and nothing
  points to the note.
- **How far it goes:** the example's first 14 records are refused too if each has a two-line note
  with a semicolon on each line. Tabs in the notes do the same, and so do commas in the notes of a
  file that's separated by semicolons. No such file of 18 records or more was refused.

### For the owner to decide
Each of these follows README.md or NOTES.md, but gives a misleading answer, or loses data, with no
warning. The rows are under the header `animal,date,event,species,home`, and those of 1 and 3 were
run with `--as-of 2026-09-01`.

1. **In a newest-first roster, one day's rows are read backwards, and placements hide it.** Should
   such a day be refused, or warned of?
   - `C1,2026-03-01,adoption,,` / `C1,2026-03-01,placement,,Kim` / `C1,2026-01-01,placement,cat,Lee`.
     The adopted cat gets a second stay, and is listed as waiting for 184 days. With `move` in the
     middle row, the file is refused.
   - `C1,2026-03-01,placement,,Kim` / `C1,2026-03-01,return,,` / `C1,2026-01-11,adoption,,` /
     `C1,2026-01-01,placement,cat,Lee`. The cat has been with Kim for 184 days, but is counted as
     returned on day 0, and nobody is shown as waiting.
2. **A change of homes that's written as a return and a placement restarts the stay.**
   `C1,2026-01-01,placement,cat,Lee` / `C1,2026-04-01,return,,` / `C1,2026-04-01,placement,,Kim` /
   `C1,2026-04-11,adoption,,`. A wait of 100 days becomes two stays, with a median of 10 days. The
   ticket makes a placement after a return a new stay, but SPEC.md says that changing homes never
   restarts one. Should a return and a placement on one day be a move?
3. **A slip in a placement's id makes up an animal, if the row gives a species.**
   `C1,2026-01-01,placement,cat,Lee` / `c1,2026-02-01,placement,cat,Kim` / `C1,2026-03-01,adoption,,`.
   `c1` is listed as waiting for 212 days. With `move`, it's refused. Two ids that look the same,
   with an accent typed in two ways, are two animals as well. Should such near matches be warned of?
4. **An adopter's return that's entered twice ends the stay that it began.** After an adoption, two
   rows of `C1,2026-03-01,return,,` count a waiting cat as returned on day 0, so it's never listed as
   a resident. Should a row that repeats another be refused?
5. **An adoption that's missing between two placements joins two stays.** Placements on 2025-01-01
   and 2026-01-01, and an adoption 10 days later, give one wait of 375 days. NOTES.md asks about this.
6. **Filtered records can be saved over.** `grep -v dog records.csv | tmp/main - --daily records.csv`
   replaces the records with the daily figures, and exits with 0. Should a file that begins with a
   header of records never be replaced?
7. **A wrong date inside the limits is used.** 2016 for 2026 gave a median wait of 3,663 days, and a
   placeholder birth date of 1970-01-01 put a cat in "8 years and up". README.md warns of both.

## 2027-01-08, a second look

Two small bugs were found, and no wrong figure. The bug above is still there.

### Tried
- The chart's drawing, for 600 random shelters, with `--days`, and with and without `--from` and
  `--split`, against a model in exact fractions. In the 439 accepted runs, every curve and band
  agreed on every day, and so did each tick and median dot. The rest were rightly refused for an
  empty choice.
- Labels as Chromium lays them out, with capitals, emoji, Hebrew and characters that XML forbids,
  and on axes from 1 to 100,000 days. No Japanese font was at hand, so those widths weren't seen.
- 4,000 valid files with four separators, notes and blank rows. Also stray quotes, other line
  endings, UTF-16, a title row, and 16 settings of the time zone.
- Named pipes, hard links, a terminal, closed streams, a save that's cut short, and redirecting
  into the records or an output.
- 1,000 species, 200,000 residents, one animal with 300,000 events, 300,000 bad rows, 16,384 columns
  and a million blank rows. None took 5 s, and the most memory was about 1 GB.

### Bug 1: a line of only a space can get a file of any length refused
The second line here is one space:

```csv
animal,date,event,species,notes
 
C1,2026-01-05,intake,cat,shy; FIV+; spayed; chipped
C2,2026-01-06,intake,cat,calm; deaf; spayed; chipped
```

- **Right answer:** two stays, both waiting. NOTES.md says that blank rows are skipped, and README.md
  that extra columns are ignored. Without the space, or with colons in the notes, that's the answer.
- **What it did:** it exited with 1, saying `line 1: the header has no "animal" column`, and the same
  for the other three.
- **How far it goes:** the message is that of the bug above, but this needs no quotes or note of
  several lines, and a longer file doesn't help. It was refused with 100 such records, and so were
  all 466 of the example's, with six semicolons in each note. It's rare, since notes with fewer
  semicolons passed. A file that's separated by `|` is refused with no notes at all, if its first
  line is a space.

### Bug 2: names and homes in capitals run into the next column of the chart
With `--as-of 2026-09-01 --chart chart.svg`:

```csv
animal,date,event,species,name,home
A1234568,2026-01-01,placement,dog,BUTTERSCOTCH,HOMEWARD BOUND
```

- **Right answer:** each label in the residents' table stays in its column. NOTES.md says that a long
  one is shortened, and README.md that no text overlaps.
- **What it did:** in Chromium, with Liberation Sans for Arial, the name's last letter is printed
  over the "d" of "dog", by 5 pixels. The home runs under the bar, which hides its last letter and
  the "…". `A1234567 MARSHMALLOW` overlaps too. No figure is affected, nor is the summary.

### For the owner to decide
These follow README.md or NOTES.md, and aren't in the list above. Unless it says otherwise, each was
run with `--as-of 2026-09-01`, and gave no warning.

1. **One id for two animals makes a waiting animal vanish.** Under
   `animal,date,event,species,home,name`: `C1,2026-01-01,placement,cat,Lee,Miso` /
   `C1,2026-08-01,placement,cat,Kim,Olive` / `C1,2026-08-11,adoption,,,Olive`. Miso has waited 243
   days, and Olive was adopted in 10. The program gives one stay, adopted after 222 days, and no
   resident. Should a placement that changes the name of an animal in care be warned of?
2. **"Based on" can hide that a figure rests on one animal.** It counts waiting stays that have
   barely begun, so the "only" mark is lost. Should it count the stays that reach the figure's day?
   - One cat was adopted after 120 days, 12 have waited 101, and one has waited 100. That last one
     gets 100% in the next 30 days, based on "13 stays". The 12 get 100% too, on "only 1 stay".
   - With `--split 2026-01-01`, 20 cats in 2025 each took 90 days. Since then, one that came on
     January 1 took 5, and 19 have waited 2. The change is "+100 points" by day 30 and "-85 days",
     based on "20 stays".
3. **A quiet roster hides its residents.** With no `--as-of`, two cats placed on 2026-01-01 and
   2026-02-01, and no later row, give "0 animals have been waiting for 90 days or more". By the day
   of the run they had waited 372 and 341 days. Only the first line's date shows why. Should a
   latest record that's months old be warned of?
4. **Two ditto marks swallow the rows between them.** In a file that's typed by hand, under
   `animal,date,event,species,home,notes`: `C1,2026-01-01,placement,cat,Lee,shy` /
   `C2,2026-01-02,placement,cat,Kim,"` / `C1,2026-02-01,adoption,,,"`. As CSV, the adoption is part
   of C2's note, so the adopted cat is listed as waiting for 243 days. Should a cell that holds what
   looks like a record be warned of?
5. **A file with old Mac line endings is refused,** with `line 1: a CR isn't followed by an LF`.
   Should it be read, or the message say how to save it, as the one for other encodings does?
