# Notes

## Open questions about the spec
- **Should "n/a" in one column of units be passed over for a count whose tag gives no unit?** A mark
  gives no unit to a tagged count. But a plain `#affected` with "families" in one `#unit` column and
  "n/a" in another is left out with a note, since the mark may mean that nobody knows its unit.

## Rules that must always hold
With `--from` or `--to`, rules 1 to 8 are about the period's figures alone.
1. Nobody is counted twice: a district's figure is never added to figures for its own divisions,
   and two reports about one place are never added together.
2. A newer running total replaces the same source's older one, even if it's lower. A figure is never
   taken as replaced by one that may be no newer, or that counts only another cause.
3. Families and people are never summed together. A count never goes under either when its row's
   only unit says otherwise, unless that unit is for another count.
4. A blank never becomes zero, and a place that hasn't reported is shown as such. So is one for
   which only its population came.
5. A figure never goes to a place that was only guessed.
6. No figure is lost in silence: a disagreement, or a row that couldn't be used, is in the table.
   That includes a pasted row whose cells have run together, and a table above the hashtags.
7. A district's total never includes a division's figure that's older than the district's own.
8. A sum leaves out no other division that has a figure.
9. A figure from outside the period is never a count, part of a total or a conflict, and never
   replaces one inside it.
10. A place that has gone quiet keeps its last known figure, and is never shown as zero or as "not
    reported".
11. `--active-only` hides no count above zero, so each column of counts adds up to the same with it
    as without it.
12. A row that's shown with `--active-only` is exactly as it is in the full table.
13. `--active-only` never hides a place whose affected families and people are both unknown.

## Other rules that a user would notice
- Names of places, sources and causes match whatever their case, spaces, punctuation or invisible
  joiners. Nothing else is forgiven, so "DMC" and "Disaster Management Centre" are two sources.
- A row's source is in the first of its source columns that's filled in, with `+source` ahead of a
  plain `#org`. "-", "n/a", "unknown" and "pending" name no source. In the list of places they're
  empty cells, so no place can have the code "NA".
- A row's cause is in the first `#cause` column that has something other than those four marks.
- If a row gives a place several names or codes, those that the list knows have to agree, and the
  others are passed over. A name that fits several places is left out.
- A row with no counts is skipped without a word, unless its place can't be found and a district's
  or division's cell holds a number, written as a count would be. Then it gets its place's note.
  Failing that, it gets one if it looks pasted, as README.md says. For that, any cell will do, even
  an untagged one, a digit is 0 to 9, and a grand total has no place.
- A grand total is skipped too: a row that names no division, and whose district is "Total", "Grand
  total" or "All", or "total" in Sinhala or Tamil. With a division, such a row gets a note. So does
  a "Subtotal" or "District total" that names no district.
- There are two levels, districts and their divisions. A row for a province gets a note, unless its
  district is "Total". So does one with an `#adm4`, `#adm5`, `#loc`, `#gn`, `#gnd` or `#village`,
  which is only part of an area.
- Two rows from one source for the same place and time are a tie, and aren't added up, even if
  another column, such as the cause, tells them apart.
- A time is Sri Lanka's unless it has an offset. A span of hours such as `08:00-17:00` is left out,
  so an offset with a minus has to follow the seconds.
- In choosing a figure, and in deciding which go into a sum, a date alone is the start of its day.
- A date such as 03/04/2025 could be either of two days, so that form is left out. So is a date more
  than 24 hours ahead of the computer's clock, which would otherwise outrank every later report.
- Of several `#date` columns, `+start`, `+occurred` and `+event` are ignored, and `+reported` wins.
- "-", "n/a", "unknown" and "pending" are blanks. "nil", "about 200", "1.200" and "1,5" are left out.
- A column holds counts if its tag names a unit, or is `#affected`, `#inneed`, `#targeted` or
  `#reached`. Any other that holds a number, such as a bare `#displaced`, gets a note, unless its
  hashtag is for something else, as `#meta`, `#geo`, `#gn` and `#item` are. `#contact` is never read.
- Every `#population` column is left out with a note, and exit code 1, even if it's empty.
- `+killed`, `+injured`, `+missing`, and the attributes for sex and age mean people unless the tag
  says `+hh`. A column such as `+new`, `+daily`, `+today`, `+pct` or `+percentage` isn't a running
  total, so it's left out.
- `#unit` is about every count, and `#reached+unit` only about those with `reached` in their tag. A
  count goes by the columns of units that name it most exactly. If its tag gives no unit, those that
  hold anything but "-" have to agree on one, or it's left out.
- A unit with "%" in it, such as "Families (%)", isn't families or people. If a row gives several
  units and none is its tag's, the note is on the first unknown word, if there is one.
- A row with more cells than there are columns is left out, since an unquoted comma may have shifted
  them. A file with broken quotes, even in a title, is left out whole. So is one with a second table
  that has other hashtags or another separator. Below the hashtags, a row starts a second table if
  it has `#adm2` or `#adm3` with any separator, or is mostly hashtags with the file's own and has at
  least two. The rows of any other table with another separator get the note for pasted rows.
- An earlier table's hashtags count even if their row is in one pair of quotes. The note names the
  first row with `#adm2` or `#adm3`, however many tables are above it. A list of places with an
  earlier table is refused.
- A file is also left out if it has tables side by side, which is when a place's tag comes twice,
  with some of the counts between the two and some not.
- A district's own figure isn't a conflict if every figure in the sum replaces it, by README.md's
  step 1. Nor is it one when only some of the divisions add up to less.
- If a sum takes over from a count that several sources agreed on, the conflicts list that count
  once, from a source that hasn't replaced it.
- `--from` and `--to` may be in the future. A time with minutes is that instant, so 09:00:30 is after
  `--to` 09:00.
- "Rows after the period" counts grand totals and rows with no counts too. It doesn't count a row
  with too many cells, one whose date is unreadable or in the future, or any in a file that's left
  out. Those are treated just as they are without `--to`.
- A column's note stays even if all of its numbers are in rows after the period.
- A source is silent only if it has no figure of any kind, for any place, in the period. Rows that
  were left out or have no counts don't break its silence.
- In the lines on silent sources, a date alone is the start of its day, and names are ordered without
  their case, spaces or punctuation. Of equally new figures, the first that's read gives the spelling.
- A blank for another kind of count doesn't keep a row that `--active-only` would hide.
- Any last known figure keeps its row, even if it's zero or has a count beside it. A division that
  hasn't reported stays even if its district's own figure is zero, and so the district stays too.
- The table starts with a byte-order mark, for Excel, and a cell that could run as a formula gets a '.
- `--out` refuses to name an input. The order of the reports on the command line doesn't matter.
