# floodtable

During a flood in Sri Lanka, several agencies send spreadsheets of how many families or people are
affected. Some count whole districts and others count their divisions, and they spell the places in
Sinhala, Tamil or English. floodtable is a command that combines those reports into one table,
without counting a district and its divisions twice. The table has the best current figure for each
place and its source. It also shows where the agencies disagree, and which places haven't reported.

The main rules for choosing and adding up figures are proved, but reading the files is only tested.
[Limits](#limits) says what can go wrong, and [the last section](#whats-proved-and-whats-tested)
has the details.

## An example
A report is a CSV file. Its headings can be anything, since a row of
[HXL](https://hxlstandard.org) hashtags says what each column means. The figures and codes here are
made up. In [example/dmc.csv](example/dmc.csv), the Disaster Management Centre counts the districts
of Mannar and Kilinochchi:

    Flood situation report (made-up figures),,,,
    Agency,As of,දිස්ත්‍රික්කය,Families,People
    #org,#date,#adm2+name,#affected+hh,#affected+ind
    DMC,2025-11-28 09:00,මන්නාරම,900,"3,100"
    DMC,2025-11-29 09:00,මන්නාරම,"1,200","4,300"
    DMC,2025-11-29 09:00,කිලිනොච්චිය,300,

In [example/relief.csv](example/relief.csv), a relief team counts some of their divisions, which are
Madhu, Nanattan, Musali, Karachchi and Poonakary:

    DS division,Households,Visited,Team
    #adm3+name,#affected+hh,#date,#org
    மடு,150,2025-11-29,Relief Team
    Nanaddan,0,2025-11-29,Relief Team
    முசலி,,2025-11-29,Relief Team
    கரைச்சி,280,2025-11-30,Relief Team
    Pooneryn,95,2025-11-30,Relief Team

From the top of this project, build the command, and give it the list of places and the reports:

    stet build
    cd example
    ../tmp/main --places places.csv dmc.csv relief.csv --out combined.csv

That writes [example/combined.csv](example/combined.csv). Here's what some of its rows say about
affected families:

| District | Division | Status | District's count | Division's count | Basis | Source |
|-|-|-|-|-|-|-|
| Kilinochchi | | conflict | 375 | | partial sum: 2 of 4 divisions | Relief Team |
| Kilinochchi | Karachchi | reported | | 280 | reported | Relief Team (relief.csv row 6) |
| Kilinochchi | Poonakary | reported | | 95 | reported | Relief Team (relief.csv row 7) |
| Mannar | | reported | 1200 | | reported | DMC (dmc.csv row 5) |
| Mannar | Madhu | reported | | 150 | reported | Relief Team (relief.csv row 3) |
| Mannar | Nanattan | reported | | 0 | reported | Relief Team (relief.csv row 4) |
| Mannar | Musali | not reported | | | not reported | |

- Mannar has 1,200 families. DMC's newer total replaces its 900, and Madhu's 150 isn't added to it.
- Kilinochchi has 375, since two of its divisions have newer figures that add up to more than DMC's
  300. The 300 is in the row's column of conflicts.
- Nanattan reported zero. Musali's cell was blank, so it hasn't reported.

Without `--out`, the table is printed. `--language si` or `--language ta` gives the place names in
Sinhala or Tamil.

The exit code is 0 if everything was used, and 1 if the table was written but something was left
out. It's 2 for a wrong option or period, a file that can't be opened or a bad list of places, and 3
if the table couldn't be written.

## A daily run
Give the command all the reports so far, and the day that the table is for. You can remake
yesterday's table in the same way.

    ../tmp/main --places places.csv --from 2025-11-30 --to 2025-11-30 dmc.csv relief.csv \
      --out daily.csv

In [example/daily.csv](example/daily.csv) Mannar is `overdue`, and standard error says whom to
chase:

    floodtable: nothing from DMC since 2025-11-29T09:00

**A period's totals count nothing for overdue places,** so they can be far too low. Here Mannar's
1,200 families are in no total. Check the "Last known" columns before you quote a sum, even in a row
whose status is `reported`.

- `--from` and `--to` work alone or together. Each is written as a report's date is, and both ends
  are included. With no time, or 00:00 in Sri Lanka, `--from` is the start of that day and `--to`
  its end. A figure with no time is in the period if any of its day is.
- Counts, totals and conflicts come from the period's figures alone.
- A row dated after the period is skipped, and standard error says how many were. A row with too
  many cells, or whose date is unreadable or in the future, keeps its note. So do files, columns and
  bad rows from before the period.
- A figure from before the period is *stale*. With `--from`, each kind of count has a "Last known"
  column. It gives the count that the place would show without `--from`, if that's a stale figure or
  a sum with one in it. If there's no count beside it, the basis is `overdue`.
- Each source that has stale figures and none in the period gets a line on standard error, with the
  longest silent first. A report that names no source is a source of its own, so an old one is
  listed by its file's name.
- Skipped rows, overdue places and silent sources don't affect the exit code.

## A shorter table
`--active-only` hides the places that report nobody affected, and works with all the other options.

    ../tmp/main --places places.csv --active-only dmc.csv relief.csv

Here that's Nanattan, and the last line on standard error counts it:

    floodtable: rows hidden: 1

- A row stays if any of its counts is above zero, in families or in people. With `--from` or `--to`,
  those are the period's counts.
- A row stays unless its affected families or its affected people are 0. One of the two is enough,
  but a zero for a narrower count or another one, such as the displaced or the reached, isn't.
- A row also stays if it has a conflict, a last known figure or a note on what was left out. So does
  a note that has no place.
- A district's row stays whenever one of its divisions' rows does.
- The columns, the rows that stay and the exit code are as without the option. A hidden division
  still counts in its district's basis, as in `sum: 3 of 3 divisions`.

**A hidden place may still need help.** It isn't kept by a note that has no place, such as one on a
misspelled district, a pasted row or a whole file. So if the exit code is 1, read the notes at the
end of the table.

## The list of places
The list has a row for each division, as in [example/places.csv](example/places.csv). `#adm2+code`
and `#adm3+code` identify the district and the division. Every other `#adm2` or `#adm3` column is a
spelling, and `+i_en`, `+i_si` or `+i_ta` gives its language. To teach it a new spelling, add a
column, or a row with the same codes. List all of a district's divisions, since that's how the
program knows whether all have reported.

## A report
Files are UTF-8, with commas, semicolons or tabs. The hashtags are in the first row with `#adm2` or
`#adm3`, and titles above it are ignored. But a row above it that's mostly hashtags and has at least
two, whatever its separator, starts another table. A file with two different tables is left out
whole.

| Tag | Meaning |
|-|-|
| `#adm2`, `#adm3` | These give the district and the division, by name or code. Either may be enough. A row whose division is blank or "Total" counts the whole district. |
| `#affected+hh`, `#affected+ind` | These are running totals of families and of people. A plain `#affected` needs a `#unit` column that says which. |
| `#affected+displaced+ind`, `#inneed+hh`, … | Each other kind of count gets its own columns in the table. |
| `#population` | This is left out with a note, since it isn't a flood figure. |
| `#date` | This is required, and says when the figure was true, as in `2025-11-28`, `28 Nov 2025` or `2025-11-28 18:00`. An hour of 24 or a second of 60 is unreadable, so write `23:59`. |
| `#org` or `#meta+source` | This names the figure's source. Without it, the file's name is the source. |
| `#cause` | This is optional, and says what the count is for, such as a flood or a landslide. One place's causes are never added up, but a district's sum may mix them. |

A count whose tag gives its unit is left out if its row gives units for it and none is that one. So
under `#affected+hh`, a `#unit` of "Individual" or "Houses" gets a note. A blank, or a mark such as
"n/a", gives no unit. The tag settles it if another count, such as a plain `#reached`, needs that
column of units.

A row that was pasted in with another separator, or in one pair of quotes, isn't guessed at. If a
row has no counts and no place that can be found, and one cell has a digit and at least two commas,
two semicolons or two tabs, it gets the note `its cells may have run together`, unless it has
another.

## How a figure is chosen
Each kind of count is chosen separately, and families are never converted to people.
1. A source's newer figure for a place replaces its older one. A blank replaces nothing. A figure
   with no time, or with 00:00 in Sri Lanka, is replaced only by one from a later day. A figure with
   a cause replaces only those with the same cause, and one with no cause replaces any.
2. Of those that remain, the newest is chosen, and in a tie the highest. Any that differ from it are
   listed as conflicts. No agency outranks another, and figures expire only by `--from`.
3. A district's total is its own figure, or the sum of its divisions' figures if it has none.
4. If it has one, a sum takes in only the divisions whose figures are at least as new, whoever sent
   them. That sum takes over if it's higher, or if it has every division and one of them is newer.
5. If all the divisions' figures, older ones included, add up to more than the total, the district's
   conflicts end with that number, as in `its divisions add up to 5101`.

**A total can be too low while floods rise.** The reports can't settle what a division holds now if
it hasn't been heard from since the district's own figure, so a sum counts nothing for it. Its last
figure is still in its own row.

## The table
Each district has a row, followed by one for each of its divisions, as in
[example/combined.csv](example/combined.csv). Districts' totals and divisions' figures are in
separate columns, so adding up a column counts nobody twice. For a national figure, add up the
districts' column. "Basis" says whether a total was reported, or is a full or a partial sum. A sum's
basis, source and date describe only the divisions in it, as in `partial sum: 1 of 3 divisions`.

"Status" is `reported`, `conflict`, `not reported`, or `left out` if all that came for the place was
unusable. It's `overdue` if the place has a last known figure and no count of any kind, even if
something was left out. The last column gives the file, row and reason for whatever was left out.
Each such note is in its place's row, or in an extra row at the end if it has no place.

## Limits

### These destroy a file or count people twice, with no warning
- **`--out` replaces a report that isn't named as an input.** If you forget the table's name, as in
  `--out dmc.csv relief.csv` or `--out *.csv`, the first report is overwritten. Keep copies of the
  reports, and put `--out` last, with a file in another folder.
- **A total with a district or a code filled down beside it** is taken for that place's figure.
  `Mannar,Grand total,940` gives Mannar the whole country's count, and a "Total" with the code
  `MAN5` goes to Musali and is added to the other divisions. Clear those cells, or delete the row.

### These can give a wrong or missing figure, with no warning
Rows and cells can be misread.
- **An unquoted `1,200`** is read as 1 if its row has room for the extra cell, as it has when its
  last cells are left off, or the headings are wider than the hashtags. So is a file that's cut
  short after the 1. Write counts without commas, and check a file's last row.
- **A missing cell in a row that has a place's code** shifts the counts unnoticed, so people can be
  read as families, or the row skipped. Keep the commas of empty cells.
- **Stray quotes,** such as two ditto marks, make the rows between them into one cell. Write the
  words out instead.
- **A pasted row is skipped** if no cell has a digit and two of one separator, as when spaces or `|`
  separate it, or if its place can be found in a cell of its own. Split it into cells.
- **A report with no rows under its hashtags** gives nothing. Sorting a sheet can put the hashtags
  last, so sort only the rows below them.
- **An earlier table is taken for titles** if it has only one hashtag, or if half or more of that
  row's filled cells aren't hashtags. Give each table its own file.
- **Tables side by side are read as one** if their places' tags differ, so a district's count can go
  to the division beside it. Give those their own files too.

Places can be mistaken.
- **A plain "Total" in the district's column** is skipped as a grand total, even if it's under one
  district's divisions. Put the district's name there, and "Total" in the division's column.
- **Two places with one code in the list** become one place with two names, so one's figure can
  replace the other's. Check that the table has a row for every place.
- **Names that differ only in punctuation** are the same name. The code `11-1` finds `1-11` if
  only that is listed, and `team1-11.csv` and `team11-1.csv` are one source if they name none. Make
  such names differ in a letter or a digit.

Sources and causes can be confused, so that the wrong figure is replaced.
- **A blank `#org` under merged cells** makes the file a second source, which doesn't replace the
  agency's older figures and may conflict with them. Fill in the agency on every row.
- **Two agencies that give the same `#meta+source`,** such as "survey", are one source, whatever
  their `#org`. Take that column's hashtag off.
- **The first `#org` or `#cause` that's filled in wins,** even if it's only an `#org+code` of 1 or a
  `#cause+type` of "Natural". Put the most exact column first.
- **A row has one source for all of its counts,** even if `#meta+source+reached` names another. Give
  each source its own row.
- **Other columns that tell rows apart,** such as `#sector`, are ignored. A source's newer row for a
  place replaces its older one, whatever they say. Add such rows up first.
- **A second cause doesn't always show.** Equal counts for a flood and a landslide give one count
  and no conflict. Unequal ones are a conflict in the division's row, but not in its district's.
  With `--from`, a newer figure for another cause, or from another source, leaves the stale one out
  of the "Last known" column. Give each place one total for all causes, and look at a run without
  `--from` too.

Times can be wrong.
- **A separate `#time` column** isn't read as a time, so put the time in the `#date` cell.
- **`#date+reported` wins over a plain `#date`,** so an old figure that's sent late replaces a newer
  one. Tag only the date when the figure was true.
- **A span of hours with seconds,** such as `08:00:00-17:00`, is read as a time with an offset, and
  can land on the next day. Write one time.

Columns and units can be mistaken.
- **Some columns are ignored:** one with no hashtag, numbers under a tag such as `#value+affected`
  or `#need+shelter`, and a bare `#displaced` that holds only text such as "about 200". If the
  divisions' column has no hashtag, their figures become the district's. Tag every place's column,
  and give each count `+hh` or `+ind`.
- **Any tag with a unit is taken for a flood figure,** so `#capacity+ind` or `#meta+population+ind`
  makes a silent place `reported`. Take such hashtags off.
- **A count whose tag gives no unit takes its row's,** so `#affected+women` can be shown as
  families. Add `+ind`.
- **A tagged count ignores its row's unit** if another count needs that column of units, even in a
  row where the other is blank. It also ignores one that's only punctuation or symbols, such as "?"
  or "$", apart from "%". Write units in words, and give each count its own, as in `#reached+unit`.

### These get a note and exit code 1, though the report may be sound
- **A `#time` column of digits,** such as `0900`, gets the note that it "needs +hh for families or
  +ind for people". Don't add either. Put the time in the `#date` cell, and take the hashtag off.
- **A `#unit` that's meant for supplies,** such as "kg", leaves out its row's tagged counts. Tag it
  `#item+unit` instead. A wording that isn't known, such as "No. of families", does the same, so
  write "Families" or "People".
- **A footnote that looks like a pasted row,** such as "Roads A14, A32, B403 closed" in one cell of
  a row with no place, gets that note. Nothing else is left out for it.
- **A title that's mostly hashtags,** such as `#FloodSL, #Mannar`, leaves out its whole file. Put
  spaces alone between them.
- **Pasted rows or tables that start with a quoted cell,** such as `"DMC";"Madhu";900` under commas,
  have broken quotes, so their whole file is left out with that note. Give them their own file.

## What's proved, and what's tested
**In short, what happens to a figure once it's been read is proved, and reading it is only tested.**
It's proved that a district's figure is never added to its divisions', that families are never added
to people, that a source's newer total replaces its older one, and that a blank never becomes zero.
But a report that's misread can still give a wrong table, and [Limits](#limits) has the known cases.

The proofs hold for every input, in any run that doesn't crash or run out of memory, and none relies
on a check at run time. They cover the stages below one at a time. The code that passes the options
and each stage's results to the next is only tested.

**Reading a file is only tested.** That covers splitting the CSV, finding its hashtags and any other
table, and deciding what each column holds. It also covers what a date means, when two spellings are
the same name, and the words and marks for units, blanks and totals.

**Turning rows into figures is proved.**
- Every count that isn't blank becomes a figure or gets its row a note, unless the row is a grand
  total or is after the period. A file or a column of counts that can't be used gets a note, and so
  does a row that looks pasted. Which note it gets is only tested, and so is giving two notes to two
  columns with the same tag.
- A figure has the number, place, time, unit, source and cause that its row and column give. None is
  made up or comes from `#population`, and none that a sound row gives is refused. Where a number
  may have commas is only tested, except that three digits follow the last.
- A row goes to a place just when exactly one place in the list fits its names and codes, and rows
  of the list with the same codes make one place. Refusing a list that puts a division in two
  districts is only tested.

**All five steps of [How a figure is chosen](#how-a-figure-is-chosen) are proved,** and so is that
no conflict is made up. Two details of a district's conflicts are only tested: leaving off a figure
that the divisions in its sum have replaced, and listing a count once if several sources agreed on
it.

**The rules of [A daily run](#a-daily-run) are proved** for which rows are skipped and counted,
which figures are stale, the last known counts, and which sources are silent. It's only tested that
a period is refused just when it's unreadable or backwards, and that the silent sources are listed
once each and in order.

**The counts in [the table](#the-table) are proved.** Each place has one row, and each of its counts
is written as that number, under its own tag, in the districts' column or the divisions' and never
both. Each note is given to a row. A row's status follows from its counts, conflicts, last known
figures and notes. `--active-only` keeps just the rows that [A shorter table](#a-shorter-table)
says, unchanged, so each column of counts adds up to the same. It's only tested that the conflicts
which were found reach their row, and that a note is about the right place. A row's status, and
whether it's hidden, depend on both.

**The rest is only tested.** That's the order of the rows and columns, the headings, and the other
tags and cells, apart from the number at the start of a last known figure. It's also writing the
CSV, saving it whole or not at all, the exit codes and the lines on standard error.

`stet prove` checks the proofs, and `stet test --scripts` runs the tests. Each module's tests are
beside it, and those of the whole command are in src/main.tests and src/command/. Eleven more
compare the table with a plain model's, on reports with four kinds of count and fourteen kinds of
bad row. A script runs 225,000 figures in 300 files, which takes under a second and about 120 MB, or
up to 180 MB with `--from`.
