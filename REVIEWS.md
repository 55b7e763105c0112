# Reviews

## 2027-01-09, at 297c889
Two bugs, both in reading input. Every case here was run on the built program, with
`--places example/places.csv`.

Tried, with nothing else found: about 60 forms of date; 25 tags for counts; tabs, CR line ends and
blank rows; stacked and side-by-side tables; the same report twice; the table piped back in; links,
a full disk and odd file names; counts of 2^63 - 1; and 200,000 conflicts or bad rows, a million
empty rows and 1,000 kinds of count, each in about a second or less. On 1,500 random pairs of
reports, with and without a period, `--active-only` hid just the rows that README.md says.

### Bug 1: the first of two tables is lost in silence, if it has no `#adm2` or `#adm3`

    #org,#date,#loc,#affected+hh
    DMC,2025-11-28,Madhu,900
    #org,#date,#adm3,#affected+hh
    DMC,2025-11-28,Musali,40

**Right:** a "left out" note and exit code 1. NOTES.md says that a file with a second table that has
other hashtags is left out whole, and its rule 6 that no figure is lost in silence. The first table
gets a note when it's alone in a file, and so does this file with its tables swapped. README.md's
"anything above the hashtags is ignored" doesn't cover it, since the 900 is under a row of hashtags.

**Seen:** exit code 0, and no note or message. Mannar has 40 families, Madhu is `not reported`, and
the 900 is nowhere. The same happens if the first table is of districts, mistagged `#district`.

### Bug 2: `24:00` is taken for the whole of the next day

    #org,#date,#adm2,#adm3,#affected+hh
    DMC,2025-11-28 09:00,Mannar,Madhu,900
    DMC,2025-11-29 18:00,Mannar,Madhu,0

Run it with `--from "2025-11-28 00:00" --to "2025-11-28 24:00"`.

**Right:** Madhu has 900 and `rows after the period: 1`, as with `23:59`, or else the time is refused
with exit code 2. The 0 is from 18 hours after the period, so by NOTES.md's rule 9 it's never a count
and replaces nothing. README.md's rule for `00:00` is for a date that a spreadsheet has padded, and
nobody who writes the 28th at 24:00 means the end of the 29th.

**Seen:** Madhu and Mannar have 0, dated `2025-11-29T18:00`, with exit code 0 and no message. With
`--active-only`, Madhu is hidden.

A report's own date goes the same way. `DMC,2025-11-28 24:00,Mannar,Madhu,900` is shown as of
`2025-11-29`. With `--from "2025-11-29 12:00"` it's a count, though it's 12 hours stale. DMC's figure
from 09:00 on the 29th doesn't replace it, and has it as a conflict.

### For the owner to decide
Each of these follows the written rules, but could hurt. All give exit code 0 unless it's said.
1. **Should one zero of any kind hide a place?** A row with `#reached+hh` 0 and `#affected+hh`
   "unknown" is hidden by `--active-only`. Given that for its five divisions, all of Mannar goes,
   though nobody there has been helped or counted. A lone `#affected+killed` of 0 does the same.
2. **Should a figure for one cause clear a stale one for another?** DMC gives Madhu 900 for a flood
   on the 27th, and 0 for a landslide on the 28th. With `--from 2025-11-28`, Madhu is `reported` with
   0 and no last known figure, DMC isn't silent, and `--active-only` hides the row. Without `--from`,
   the 900 is a conflict.
3. **Should a place be hidden while a note may be about it?** Madhu's 0 on the 28th is hidden though
   `Manar,Madhu,900` on the 29th was left out for its misspelled district. The note has an extra row
   and the exit code is 1, but Madhu's row is gone.
4. **Should `--active-only` hide more?** Its ticket hides every row with no count above zero, but
   rows that haven't reported, are overdue or have a conflict or note stay. NOTES.md asks this too.
5. **Should a row with a code and a missing cell get a note?** Under
   `#org,#date,#adm3+code,#adm3+name,#affected+hh,#affected+ind`, the row
   `DMC,2025-11-28,MAN3,900,3100` gives Madhu 3,100 families, and `DMC,2025-11-28,MAN5,40` is skipped.
6. **Should tables side by side be noticed when their places' tags differ?** Under
   `#org,#date,#adm2,#affected+hh,,#adm3,#affected+ind`, the row
   `DMC,2025-11-28,Mannar,1200,,Madhu,500` gives Madhu all 1,200 of Mannar's families.
7. **Should these columns get a note?** One with a heading and no hashtag is ignored, so if it has
   the divisions, Madhu's 900 becomes Mannar's own figure. Numbers under `#value+affected` or
   `#need+shelter` are ignored too, and so is a bare `#displaced` that holds only "about 200".
8. **Should an offset that no clock has be refused?** `2025-11-28 08:00:00-17:00` is read as 06:30
   on the 29th, so it replaces the same source's figure from 20:00 on the 28th.
9. **Are README.md's limits still acceptable?** For one, an unquoted `1,200` is read as 1 family if
   its row has room. So is a file that's cut short there, after the 1.
