# Notes

## Rules that must always hold
With `--from` or `--to`, rules 1 to 7 are about the period's figures alone.
1. Nobody is counted twice: a district's figure is never added to figures for its own divisions,
   and two reports about one place are never added together.
2. A newer running total replaces the same source's older one, even if it's lower. A figure is never
   taken as replaced by one that may be no newer, or that counts only another cause.
3. Families and people are never summed together. A count never goes under either when its row's
   only unit says otherwise, unless that unit is for another count.
4. A blank never becomes zero, and a place that hasn't reported is shown as such. So is one for
   which only its population came.
5. A figure never goes to a place that was only guessed.
6. No figure is lost in silence: a disagreement, or a row that couldn't be used, is in the table.
   That includes a pasted row whose cells have run together, and a table above the hashtags.
7. A district's sum takes in every division that has a figure, except those whose figures are older
   than the district's own, which are never in its total.
8. A figure from outside the period is never a count, part of a total or a conflict, and never
   replaces one inside it.
9. A place that has gone quiet keeps its last known figure, and is never shown as zero or as "not
   reported".
10. `--active-only` only takes out whole rows. It hides no count above zero, so each column of
    counts adds up to the same, and no place whose affected families and people are both unknown.

## Other rules that a user would notice

### Names and marks
- Names of places, sources and causes match whatever their case, spaces, punctuation or invisible
  joiners. Nothing else is forgiven, so "DMC" and "Disaster Management Centre" are two sources.
- A mark is what people write in a cell that has nothing to say, and it counts as an empty cell.
  - For a count, the marks are a dash, "n/a", "na", "unknown" and "pending". "?", "nil",
    "about 200", "1.200" and "1,5" are left out.
  - For a source, a cause, a tagged count's unit or a cell in the list of places, they're those
    words and any punctuation. So no place can have the code "NA".
  - For a report's place, or the unit of a count whose tag gives none, the only mark is "-". So
    "n/a" is an unknown division, and "families" beside "n/a" leaves such a count out with a note.
- A row's source, or its cause, is in the first of its columns that's filled in. For a source,
  `+source` comes ahead of a plain `#org`.

### Places
- If a row gives a place several names or codes, those that the list knows have to agree, and the
  others are passed over. At least one has to be known for each level that the row names, so a
  misspelled district with no code leaves a row out, even if its division is right. A name that fits
  several places is left out.
- Rows of the list with the same code make one place, whatever the code's case. A list that puts a
  division in two districts is refused.
- A grand total is skipped: a row that names no division, and whose district is "Total", "Grand
  total" or "All", or "total" in Sinhala or Tamil. With a division, such a row gets a note. So does
  a "Subtotal" or "District total" that names no district.
- There are two levels, districts and their divisions. A row for a province gets a note, unless its
  district is "Total". So does one with an `#adm4`, `#adm5`, `#loc`, `#gn`, `#gnd` or `#village`,
  which is only part of an area.

### Times
- A time is Sri Lanka's unless it has an offset. A span of hours such as `08:00-17:00` is left out,
  so an offset with a minus has to follow the seconds.
- When figures are put in order of time, to choose one, to make a sum or to list silent sources, a
  date alone is the start of its day.
- A date such as 03/04/2025 could be either of two days, so that form is left out. So is a date more
  than 24 hours ahead of the computer's clock, which would otherwise outrank every later report.
- Of several `#date` columns, `+start`, `+occurred` and `+event` are ignored, and `+reported` wins.

### Counts and units
- A column holds counts if its tag names a unit, or is `#affected`, `#inneed`, `#targeted` or
  `#reached`. Any other that holds a number, such as a bare `#displaced`, gets a note, unless its
  hashtag is for something else, as `#meta`, `#geo`, `#gn` and `#item` are. `#contact` is never
  read.
- A `#population` column gets its note even if it's empty.
- A count is a whole number up to 2^63 - 1. Its commas may group thousands or lakhs, and it may end
  in ".0" or ".00".
- `+killed`, `+injured`, `+missing`, and the attributes for sex and age mean people unless the tag
  says `+hh`. A column such as `+new`, `+daily`, `+today`, `+pct` or `+percentage` isn't a running
  total, so it's left out.
- `#unit` is about every count, and `#reached+unit` only about those with `reached` in their tag. A
  count goes by the columns of units that name it most exactly. If its tag gives no unit, those that
  are filled in have to agree on one, or it's left out.
- A unit with "%" in it, such as "Families (%)", isn't families or people. If a row gives several
  units and none is its tag's, the note is on the first unknown word, if there is one.

### Rows and files that are left out
- A row with no counts is skipped without a word, unless its place can't be found and a district's
  or division's cell holds a number, written as a count would be. Then it gets its place's note.
  Failing that, it gets one if it looks pasted, as README.md says. For that, any cell will do, even
  an untagged one, a digit is 0 to 9, and a grand total has no place.
- A row with more cells than there are columns is left out, since an unquoted comma may have shifted
  them. A file with broken quotes, even in a title, is left out whole.
- Below the hashtags, a row starts a second table if it has `#adm2` or `#adm3` with any separator,
  or is mostly hashtags with the file's own and has at least two. That leaves the file out, unless
  the hashtags and the separator are the first table's. The rows of any other table with another
  separator get the note for pasted rows.
- An earlier table's hashtags count even if their row is in one pair of quotes. The note names the
  first row with `#adm2` or `#adm3`, however many tables are above it. A list of places with an
  earlier table is refused.
- A file is also left out if it has tables side by side, which is when a place's tag comes twice,
  with some of the counts between the two and some not.

### Conflicts
- Two rows from one source for the same place and time are a tie, even if another column, such as
  the cause, tells them apart.
- A district's own figure isn't a conflict if every figure in the sum replaces it, by README.md's
  step 1. If several sources agreed on its count, the conflicts list that count once, from a source
  that hasn't replaced it.
- Divisions that add up to less than their district's own figure are a conflict only if all of them
  have reported.

### Periods
- `--from` and `--to` may be in the future, but a period that ends before it starts is refused. A
  time with minutes is that instant, so 09:00:30 is after `--to` 09:00.
- "Rows after the period" counts grand totals and rows with no counts too. It doesn't count a row
  with too many cells, one whose date is unreadable or in the future, or any in a file that's left
  out. A column gets its note even if all of its numbers are in rows after the period.
- A source is silent only if it has no figure of any kind, for any place, in the period. Rows that
  were left out or have no counts don't break its silence.
- Sources that have been silent equally long are ordered by name, without case, spaces or
  punctuation. Of a source's equally new figures, the first that's read gives the spelling.

### The table
- With `--active-only`, a blank for another kind of count doesn't keep a row. Any last known figure
  does, even if it's zero or has a count beside it. A division that hasn't reported stays even if
  its district's own figure is zero.
- The table starts with a byte-order mark, for Excel, and a cell that could run as a formula gets a
  '.
- `--out` refuses to name an input. The order of the reports on the command line doesn't matter.
