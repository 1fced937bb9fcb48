# How Long Until Adoption

This command tells a foster coordinator how long animals wait for adoption. It reads a CSV file of
intakes, moves and outcomes, prints a summary, and can draw a chart.

It counts **stays**. A stay runs from an animal's arrival until it's adopted, returned, transferred
or dies, through any number of foster homes. An average of the finished stays would hide the animals
that have waited longest. So this counts a waiting animal for each day so far, and one that left
another way as not adopted (the Aalen-Johansen estimate).

## Running it
From this folder, build the command and run it on some made-up records:

```sh
stet build
tmp/main examples/shelter.csv --chart tmp/chart.svg
```

Here is part of the summary that it prints:

```text
228 stays as of 2026-09-30
...
Chance of adoption
Species  Age             by day 30  by day 90  by day 180  by day 365  Median wait
cat      under 1 year          55%        96%         96%         96%      29 days
cat      1 to 7 years           9%        36%         48%         56%     189 days
cat      8 years and up         7%        35%         35%         35%  not reached
...
12 animals have been waiting for 90 days or more
Chances of adoption come from the longer stays of the same species and age.
Animal       Species  Age             Home      Waited  Next 30 days  Next 90 days  Median ahead      Based on
C185 Olive   cat      1 to 7 years    Walsh   318 days            0%            0%      119 days  only 3 stays
...
```

So a cat of 1 to 7 years has a 36% chance of being adopted within 90 days, and half are adopted by
day 189. Olive has waited 318 days, and has an even chance of adoption within another 119, though
that rests on only three longer stays.

Open tmp/chart.svg in a browser to see the chart. For each species, it has a stepped adoption curve
for each age, a table of animals remaining, and the share with each outcome. Below those are the
long-term residents, with the wait ahead of each.

The command exits with 1 if the records are wrong, and names the lines. It exits with 2 for a bad
option, or a file that it can't read or save.

## The records
Give the command a CSV file, or `-` for standard input, with a row for each event. Its cells can be
separated by commas, semicolons, tabs or `|`, and the header alone decides which.

```csv
animal,date,event,species,born,name,home
C1,2025-01-04,intake,cat,2019-05-01,Miso,Lee
C1,2025-02-10,move,,,,Ortiz
D2,2025-02-12,intake,dog,,Otis,Kim
C1,2025-04-01,adoption,,,,
```

The last three columns are optional, except that a placement needs its `home`. Extra ones are
ignored, and an animal's details only need to be on one of its rows.

An event is `intake`, `move`, `adoption`, `return`, `transfer`, `death` or `placement`. An `intake`
starts a stay, even for an animal that has left before, and a `move` only changes its home. A
`return` of an animal in care, to its owner or the shelter, ends its stay, and one after an adoption
starts a new stay. Nothing can follow a death.

One id is always one animal. If two animals share an id, their rows are joined into one history,
even if their names differ.

Waits are counted up to the **as-of date**, which is that of the latest row unless you choose
another. So a roster with no recent row needs `--as-of`, with today's date, or its residents' waits
are cut short, and they may not be listed.

An event before 1980-01-01, or a birth date before 1910-01-01, is refused in any row, even one after
the as-of date. If a birth date is unknown, leave the cell empty. These limits can't catch a wrong
date that's later, such as 2015 for 2025, or a placeholder birth date of 1970-01-01.

### Several rows for one day
Rows can be in any order of dates, but an animal's rows for one day happen in the file's order, even
in a newest-first file. So put those rows oldest first, such as an intake above that day's move.

Two pairs of rows can be misread, so among an animal's rows for one day, up to the as-of date, these
are refused:
- a `placement` straight after the row that ended a stay;
- a `return` straight after a `placement` or another `return`.

To mend such a day, put its rows oldest first, or remove a `return` that's repeated or only changes
homes. If it really happened so, use `intake` for the row that starts a stay, and `move` for a
placement that only changes homes.

### Placements
A `placement` says that the animal went to the foster home in its `home` cell. A roster can have
these in place of intakes and moves, or alongside them. This is one stay of 30 days:

```csv
animal,date,event,species,home
C1,2026-01-05,placement,cat,Lee
C1,2026-01-20,placement,,Kim
C1,2026-02-04,adoption,,
```

| If the animal | Its placement |
|-|-|
| is new, or left on an earlier day by adoption, return or transfer | starts a stay, with that date as its first day. |
| is already in care | only changes its home, as a move does. |
| left that same day and isn't back in care, or has died | is refused. |

A placement with no home is refused in any row, even one after the as-of date. An intake can't
follow a placement in the same stay, so if they're on one day, put the intake first.

## Reading the figures
- A **group** is the stays of one species and age. The age is the animal's on the day that the stay
  began.
- The **median wait** is the first day by which half are adopted. It's "not reached" if the curve
  stays below one half.
- **Animals remaining** on a day are the stays that lasted at least that long. Arrival is day 0.
- A resident's **median ahead** is the further wait by which half of the longer stays of its species
  and age are adopted. "Based on" counts those stays. With only a few, the figures can be far off.
- **Based on**, for a resident or a change, includes waiting stays that haven't reached the figure's
  day. So "100%" based on "13 stays" can rest on one adoption.
- A **dash** means that the records don't reach that far. A resident's chance is a dash if its wait
  so far, plus the 30 or 90 days, is past the end of its group's estimate.

In the chart, a resident's id, name, species or home is shortened with "…" if it may not fit its
column. The summary keeps them whole. Widths are a cautious estimate, based on Arial, so a label may
be cut sooner than it needs to be. A much wider font, or a rare character that's wider than an
emoji, can still overflow.

Each group's **span** is the days from the start of its earliest stay to the as-of date. Its
figures, lines and bands end as follows, even if `--days` makes the axis longer.

| Who in the group is still waiting | Where the estimate ends |
|-|-|
| An animal whose stay is as long as any | It ends with that stay. |
| Only animals with shorter stays | It holds level after the longest stay, up to and including the day equal to the span. |
| Nobody | It holds level without end. |

## Options
| Option | What it does |
|-|-|
| `--chart FILE` | Saves the chart, as SVG. |
| `--days DAYS` | Ends the chart's axis on this day, and not after the longest stay. |
| `--daily FILE` | Saves each day's counts and shares, as CSV. |
| `--as-of DATE` | Counts up to this date, and not the latest one in the records. |
| `--long-term DAYS` | Lists the animals that have waited this long, and not 90 days. |
| `--from DATE` | Leaves out the stays that began before this date. |
| `--split DATE` | Compares the stays that began before this date with those since. |

## Saving and printing
To print the chart or the CSV, name `/dev/stdout`. The summary then goes to standard error.

An output can replace an earlier chart or daily CSV, but never a file that begins with a header that
the command would accept for records, whatever its other rows hold. Then nothing is saved.

## Comparing this year with last
Give `--from` the first day of last year, and `--split` the first day of this one. For 2026:

```sh
tmp/main examples/shelter.csv --from 2025-01-01 --split 2026-01-01 --chart tmp/chart.svg
```

Each species and age then has a group for each period: `before`, which is dashed in the chart, and
`since`, which includes the date itself. The daily CSV gains a `period` column. Only a stay's first
day decides where it goes, and it's followed to its end, so don't delete old rows.

The summary and the chart also give the changes. Here, adult dogs' median wait rose from 39 days to
85:

```text
Change since 2026-01-01
Species  Age              by day 30   by day 90  by day 180  by day 365  Median wait      Based on
dog      1 to 7 years     -7 points  -25 points  -20 points           -     +46 days      28 stays
```

A change is `since` minus `before`, as they're printed. It's a dash if either is a dash or "not
reached". "Based on" is the smaller group's number of stays.

Either option works alone. The long-term residents and their figures always come from all stays. It's
a bad option if `--from` keeps no stay, or if `--split` leaves a period with none.

## What's proved, and what's tested
The proofs begin with each animal's events, once they've been read from the file, and end with the
figures, before they're written out. They cover the runs that finish.

They show that the figures follow from the records, and not that the records are right. A missing
adoption, a slip in a placement's id, or three of a day's rows written backwards can still make a
possible history. That's counted as it's written, with no warning.

These rules are proved:
- **Bad rows.** No event before 1980, birth date before 1910 or placement with an empty home is ever
  used. That each such row is refused by its line, that good rows are accepted, and that a home of
  only spaces counts as empty, is only tested.
- **Stays.** An animal's events are taken in date order, up to the as-of date. When it isn't in care,
  an intake, a placement or an adopter's return starts exactly one stay, unless it's refused. The
  next adoption, return, transfer or death ends it, on that day and with that outcome. With none of
  those, it's still waiting, and runs to the as-of date.
- **Changing homes.** A move or a placement of an animal in care is accepted, and changes only its
  home. An animal only gets another stay after an adoption, a return or a transfer, and a placement
  never starts one on the day that the last ended. But a change of homes that's written as a
  `return`, and a `placement` on a later day, does make two stays.
- **Contradictions.** An animal's events up to the as-of date are refused just when one can't follow
  those before it, such as an intake while it's in care, anything after its death, or the second row
  of a pair that can be misread. Then no stays are counted at all.
- **Groups.** A stay that began before `--from` is counted as left out. Each other stay is in exactly
  one group, with its length and outcome unchanged. That's the group of its species, its age on
  arrival and, with `--split`, the period of its first day.
- **Empty choices.** `--from` and `--split` are found to be bad just when no stay is kept, or a period
  has none. That the command then stops, with nothing saved, is only tested.
- **Counts.** On each day, a group's counts of animals remaining, and of those leaving each way,
  match the events. A waiting animal is never counted as leaving.
- **Shares.** Each day's shares follow from those counts exactly, and add up to everyone before
  they're rounded. An outcome's share starts at 0, never falls, and only rises on a day when a stay
  ends that way.
- **Medians.** There's a median exactly when the adoption curve reaches one half, and it's the first
  such day. A resident's median ahead follows the same rule, on the curve of the longer stays of its
  species and age.
- **Where an estimate stops.** It ends just where the table above says, and no share, median or
  stepped line goes beyond that. So while any of a group is waiting, none goes past its span. That
  a line is drawn all the way to the end, and that the bands stop with it, is only tested.
- **Residents.** Each animal that's still waiting, and has reached the long-term limit, is listed
  once, and no other is. Its figures come from the curve of all the stays of its species and age,
  whatever `--from` and `--split` are.
- **Changes.** A change between two groups is the difference of their whole percentages, or of their
  medians, and is missing just when either of those is. Pairing each `before` group with its `since`,
  and "Based on", are only tested.

Every run checks that the exact arithmetic leaves no remainder, and that each share is from 0 to 1.

The rest is only tested:
- The file is read correctly, and a bad row is refused, as are details that disagree, such as two
  birth dates.
- Blank rows, and what ignored columns hold, change no figure, with any separator.
- An animal's rows for one day keep the file's order. Repeating one, or swapping it with the next,
  is refused or changes no stay.
- The messages and their line numbers are right, and so are an animal's name and latest home, and
  the order of the rows in each table.
- The options are passed on, and a file of records is never saved over.
- The totals of stays and outcomes in the summary and the headings are right, and so is the CSV's
  `waiting` column.
- The figures are written correctly into the summary, the chart and the CSV. Tests make up shelters
  with several species, ages, placements and repeat stays, and read back the counts under the axis,
  with and without `--days`, and the curves, bands, medians and tables. Each shelter is tried with
  and without `--from` and `--split`.
- No text in the chart overlaps, by an estimate of each label's width, and a resident's labels stay
  in their columns, by Arial's own widths.

The shares are also compared with two separate models, one of them on 100,000 animals.

To run the proofs, use `stet prove`, and to run the tests, use `stet test --scripts`.
