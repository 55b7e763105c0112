# floodtable

Combines agencies' flood reports from Sri Lanka into one table. The reports are CSV files whose
headings differ, but which have a row of [HXL](https://hxlstandard.org) hashtags. The table has the
best current figure for each district and division, with its source, any conflicts, and the places
that haven't reported.

    stet build
    cd example
    ../tmp/main --places places.csv dmc.csv relief.csv --out combined.csv

The example's figures and codes are made up. Without `--out`, the table is printed. `--language si`
or `--language ta` gives the place names in Sinhala or Tamil.

The exit code is 0 if everything was used, and 1 if the table was written but something was left
out. It's 2 for a wrong option, a file that can't be opened or a bad list of places, and 3 if the
table couldn't be written.

## The list of places
It has a row for each division, as in [example/places.csv](example/places.csv). `#adm2+code` and
`#adm3+code` identify the district and the division. Every other `#adm2` or `#adm3` column is a
spelling, and `+i_en`, `+i_si` or `+i_ta` gives its language. To teach it a new spelling, add a
column, or a row with the same codes. List all of a district's divisions, since that's how the
program knows whether all have reported.

## A report
Files are UTF-8, with commas, semicolons or tabs. Anything above the hashtags is ignored.

| Tag | Meaning |
|-|-|
| `#adm2`, `#adm3` | The district and the division, by name or code. Either may be enough. A row whose division is blank or "Total" counts the whole district. |
| `#affected+hh`, `#affected+ind` | A running total of families, or of people. A plain `#affected` needs a `#unit` column that says which. |
| `#affected+displaced+ind`, `#inneed+hh`, … | Other counts, each of which gets its own columns in the table. |
| `#date` | When the figure was true, as in `2025-11-28`, `28 Nov 2025` or `2025-11-28 18:00`. Required. |
| `#org` or `#meta+source` | Who says so. Without it, the file's name is the source. |

## How a figure is chosen
Each kind of count is chosen separately, and families are never converted to people.
1. A source's newer figure for a place replaces its older one. A blank replaces nothing.
2. Of those that remain, the newest is chosen, and in a tie the highest. Any that differ from it are
   listed as conflicts. No agency outranks another, and figures don't expire.
3. A district's total is its own figure, or the sum of its divisions' figures if it has none.
4. If it has one, a sum takes in only the divisions whose figures are at least as new, whoever sent
   them. That sum takes over if it's higher, or if it has every division and one of them is newer.
5. If all the divisions' figures, older ones included, add up to more than the total, the district's
   conflicts end with that number, as in `its divisions add up to 5101`.

**A total can be too low while floods rise.** The reports can't settle what a division holds now if
it hasn't been heard from since the district's own figure, so a sum counts nothing for it. Its last
figure is still in its own row.

## The table
Each district has a row, followed by one for each of its divisions, as in
[example/combined.csv](example/combined.csv). Districts' totals and divisions' figures are in
separate columns, so adding up a column counts nobody twice. For a national figure, add up the
districts' column. "Basis" says whether a total was reported, or is a full or a partial sum. A sum's
basis, source and date describe only the divisions in it, as in `partial sum: 1 of 3 divisions`.

"Status" is `reported`, `conflict`, `not reported`, or `left out` if all that came for the place was
unusable. The last column gives the file, row and reason for whatever was left out.

## What's proved, and what's tested
These are proved, for any figures that have been read from the reports:
- A district's total is the exact sum of figures for areas that don't overlap, so its own figure is
  never added to its divisions'.
- Those figures are all of that district, and of the same kind and unit, so families are never added
  to people.
- A total never includes a division's figure that's older than the district's own, and a sum leaves
  out no other division that has a figure.
- Of the figures reported for one area, the one chosen is the newest, and in a tie the highest. One
  that its source has replaced is never chosen or a conflict, and every other that differs is one.
- Any count for a whole district that differs from its total is among its conflicts, unless the
  source has replaced it, with a newer one or with a newer figure for each division in the sum.
- Divisions that haven't reported can't take a district's total below its own figure.
- An area with no figures gets no count, a missing count is written as an empty cell, and no count
  is read from a cell without a digit.

The rest is only tested: reading CSV, hashtags, units, numbers and dates, matching names, exactly
when a sum takes over, the rest of a district's conflicts, wording each figure and putting it in the
right cell, and saving the table whole or not at all. Two tests compare the table with a plain
model's, on generated reports. Another runs 225,000 figures in 300 files, which takes under a second
and about 125 MB.
