# How Long Until Adoption

A command that charts foster animals' chances of adoption over time. An average of finished stays
hides the animals that have waited longest. This counts a waiting animal for each day so far, and
one that left another way as not adopted (the Aalen-Johansen estimate).

```sh
stet build
tmp/main examples/shelter.csv --chart tmp/chart.svg
```

That prints a summary of some made-up records, and saves a chart to open in a browser. For each
species, it has a stepped adoption curve for each age, a table of animals remaining, and the share
with each outcome. Below those are the long-term residents, with the wait ahead of each.

| Option | What it does |
|-|-|
| `--chart FILE` | Saves the chart, as SVG. |
| `--days DAYS` | Ends the chart's axis on this day, and not after the longest stay. |
| `--daily FILE` | Saves each day's counts and shares, as CSV. |
| `--as-of DATE` | Counts up to this date, and not the latest one in the records. |
| `--long-term DAYS` | Lists the animals that have waited this long, and not 90 days. |

It exits with 1 if the records are wrong, naming the lines, and with 2 for a bad option or a file
that it can't read or save.

## The records
Give it a CSV file, or `-` for standard input, with a row for each event.

```csv
animal,date,event,species,born,name,home
C1,2025-01-04,intake,cat,2019-05-01,Miso,Lee
C1,2025-02-10,move,,,,Ortiz
D2,2025-02-12,intake,dog,,Otis,Kim
C1,2025-04-01,adoption,,,,
```

An event is `intake`, `move`, `adoption`, `return`, `transfer` or `death`. A `return` of an animal
in care ends its stay, and one after an adoption starts a new stay. The last three columns are
optional, extra ones are ignored, and an animal's details only need to be on one of its rows.

## Reading the figures
- The **median wait** is the first day by which half are adopted. It's "not reached" if the curve
  stays below one half.
- **Animals remaining** on a day are the stays that lasted at least that long. Arrival is day 0.
- A resident's **median ahead** is the further wait by which half of the longer stays of its species
  and age are adopted. "Based on" counts those stays. With only a few, the figures can be far off.
- A **dash** means that the records don't reach that far.

## What's proved, and what's tested
Proved, for any records that are accepted:
- A move changes nothing about a stay but its home, and a stay only starts on the day of an intake
  or a return.
- A stay only has an outcome if a record gives it one, and otherwise runs to the as-of date. No
  adoption up to that date is lost or made up.
- Each day's counts of animals remaining, and of those leaving each way, match the group's stays. A
  waiting animal is never counted as leaving.
- Each day's shares follow from those counts exactly, and add up to everyone before they're rounded.
- There's a median exactly when the adoption curve reaches one half, and it's the first such day.
  The same goes for the wait ahead.

Checked on every run: that the exact arithmetic leaves no remainder, and that each share is from 0
to 1.

Only tested: reading the file, which records are refused, which outcome a return, a transfer or a
death gives, sorting stays into groups, choosing the residents, where an estimate stops, and writing
the figures into the summary, the chart and the CSV. The shares are also compared with two separate
models, one of them on 100,000 animals.
