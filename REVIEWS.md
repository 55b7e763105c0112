# Reviews
The four bugs below have since been fixed. The first review's questions 1 and 4, on `--active-only`,
are settled as README.md says. The other questions are still open.

## 2027-01-09, second review, at c07a5c1
Two more bugs, both in reading input. The code is as the review below found it, so its two bugs are
still there. Cases were run on the built program, with `--places example/places.csv`.

Tried, with nothing else found: 5,000 runs on randomly damaged reports and lists of places, with no
panic or ragged table; short years, week dates and dotted times; joined files; row numbers after
blank lines and cells of several lines; named pipes, closed outputs and another time zone; and
14,000 divisions, 100,000 sources, 16,384 columns and 200,000 stray quotes, each in under a second.

### Bug 1: rows with another separator than their hashtags' are lost in silence

    #org,#date,#adm2,#adm3,#affected+hh
    DMC,2025-11-28,Mannar,Madhu,0
    DMC;2025-11-29;Mannar;Madhu;900

That's what comes of pasting in rows from another spreadsheet, or of typing a row of hashtags above
an agency's export.

**Right:** Madhu has 900, or else there's a "left out" note and exit code 1. By NOTES.md's rule 6, a
row that couldn't be used is in the table. Its line on skipping a row with no counts doesn't fit a
row that has a place, a date and a count. The file does get a note if the hashtags are repeated, with
semicolons, above that row.

**Seen:** Madhu is `reported` with 0, with exit code 0 and no note or message. `--active-only` hides
it, and `--from 2025-11-29` says `nothing from DMC since 2025-11-28`. If all the rows are like that,
the whole report vanishes. The same happens with tabs, with commas under hashtags that have
semicolons, and with a row that's in one pair of quotes, as `"DMC,2025-11-29,Mannar,Madhu,900"`.

### Bug 2: a row whose unit is "Individual" is added to families

    #org,#date,#adm3,#affected+hh,#unit
    DMC,2025-11-28,Musali,40,Family
    DMC,2025-11-28,Madhu,3100,Individual

**Right:** Mannar has 40 families, and Madhu's row gets a note, with exit code 1, as it does for
"Individuals" or "Person". By SPEC.md, families and people are never summed together. NOTES.md lets a
column's tag settle it when columns of units disagree, but here there's one, and it says people.

**Seen:** Madhu has 3,100 families and Mannar 3,140, with exit code 0 and no note. The same happens
with "No. of people", "நபர்" and "Houses". Under a plain `#affected`, "Individual" gets a note.

### For the owner to decide
None of these clearly breaks a written rule, but each could hurt. All give exit code 0 and no note.
1. **Should `--out` replace a file that's a report?** If the output's name is forgotten, as in
   `--out dmc.csv relief.csv` or `--out *.csv`, the table overwrites dmc.csv, and its figures are gone.
2. **Should a report with no rows under its hashtags get a note?** Sorting a sheet by its counts can
   put the hashtags last, since numbers go before text. All its figures are then ignored.
3. **Should a total's row be checked when the cells above were filled down into it?** Under
   `#adm2,#adm3,#affected+hh`, the rows `Kilinochchi,Karachchi,900`, `Mannar,Madhu,40` and
   `Mannar,Grand total,940` give Mannar 940, so the districts add up to 1,840. And a division "Total"
   of 940 with the code `MAN5` beside it goes to Musali, and is added to Madhu's 900. Musali's own 40
   is a conflict, but Mannar is `reported` with 1,840.
4. **Should a code with two names in one language be refused?** If the list gives Musali Madhu's code
   by mistake, Musali has no row, and its 40 on the 29th replaces Madhu's 900 on the 28th.
5. **Should each count have its own source?** With `#meta+source+affected` and then
   `#meta+source+reached`, the first is the source of both. So Red Cross's 100 reached and
   Sarvodaya's later 20 are both called DMC's, and the 100 is replaced with no conflict.
6. **Should the first `#org` or `#cause` column always win?** Two agencies that each put `1` under
   `#org+code`, ahead of `#org+name`, are one source. "Natural" under `#cause+type`, ahead of
   `#cause+name`, makes a flood and a landslide one cause. Either way, a 10 wipes out an older 900.
7. **Should `#date+reported` win over a plain `#date`?** A 10 for the 26th that's sent on the 30th
   replaces the same source's 900 for the 29th, and is shown as of the 30th.
8. **Should two causes show in more places?** 50 for a flood and 50 for a landslide on one day give
   50, with no conflict. With 900 and then 10, Madhu has a conflict, but Mannar is `reported` with 10.
9. **Should any column with a unit be a flood figure?** A lone `#meta+population+ind` or
   `#capacity+ind` makes a silent division `reported`. And where `#unit` says "Families",
   `#affected+women` is shown as "affected women families".

## 2027-01-09, at 297c889
Two bugs, both in reading input. Every case here was run on the built program, with
`--places example/places.csv`.

Tried, with nothing else found: about 60 forms of date; 25 tags for counts; tabs, CR line ends and
blank rows; stacked and side-by-side tables; the same report twice; the table piped back in; links,
a full disk and odd file names; counts of 2^63 - 1; and 200,000 conflicts or bad rows, a million
empty rows and 1,000 kinds of count, each in about a second or less. On 1,500 random pairs of
reports, with and without a period, `--active-only` hid just the rows that README.md says.

### Bug 1: the first of two tables is lost in silence, if it has no `#adm2` or `#adm3`

    #org,#date,#loc,#affected+hh
    DMC,2025-11-28,Madhu,900
    #org,#date,#adm3,#affected+hh
    DMC,2025-11-28,Musali,40

**Right:** a "left out" note and exit code 1. NOTES.md says that a file with a second table that has
other hashtags is left out whole, and its rule 6 that no figure is lost in silence. The first table
gets a note when it's alone in a file, and so does this file with its tables swapped. README.md's
"anything above the hashtags is ignored" doesn't cover it, since the 900 is under a row of hashtags.

**Seen:** exit code 0, and no note or message. Mannar has 40 families, Madhu is `not reported`, and
the 900 is nowhere. The same happens if the first table is of districts, mistagged `#district`.

### Bug 2: `24:00` is taken for the whole of the next day

    #org,#date,#adm2,#adm3,#affected+hh
    DMC,2025-11-28 09:00,Mannar,Madhu,900
    DMC,2025-11-29 18:00,Mannar,Madhu,0

Run it with `--from "2025-11-28 00:00" --to "2025-11-28 24:00"`.

**Right:** Madhu has 900 and `rows after the period: 1`, as with `23:59`, or else the time is refused
with exit code 2. The 0 is from 18 hours after the period, so by NOTES.md's rule 9 it's never a count
and replaces nothing. README.md's rule for `00:00` is for a date that a spreadsheet has padded, and
nobody who writes the 28th at 24:00 means the end of the 29th.

**Seen:** Madhu and Mannar have 0, dated `2025-11-29T18:00`, with exit code 0 and no message. With
`--active-only`, Madhu is hidden.

A report's own date goes the same way. `DMC,2025-11-28 24:00,Mannar,Madhu,900` is shown as of
`2025-11-29`. With `--from "2025-11-29 12:00"` it's a count, though it's 12 hours stale. DMC's figure
from 09:00 on the 29th doesn't replace it, and has it as a conflict.

### For the owner to decide
Each of these follows the written rules, but could hurt. All give exit code 0 unless it's said.
1. **Should one zero of any kind hide a place?** A row with `#reached+hh` 0 and `#affected+hh`
   "unknown" is hidden by `--active-only`. Given that for its five divisions, all of Mannar goes,
   though nobody there has been helped or counted. A lone `#affected+killed` of 0 does the same.
2. **Should a figure for one cause clear a stale one for another?** DMC gives Madhu 900 for a flood
   on the 27th, and 0 for a landslide on the 28th. With `--from 2025-11-28`, Madhu is `reported` with
   0 and no last known figure, DMC isn't silent, and `--active-only` hides the row. Without `--from`,
   the 900 is a conflict.
3. **Should a place be hidden while a note may be about it?** Madhu's 0 on the 28th is hidden though
   `Manar,Madhu,900` on the 29th was left out for its misspelled district. The note has an extra row
   and the exit code is 1, but Madhu's row is gone.
4. **Should `--active-only` hide more?** Its ticket hides every row with no count above zero, but
   rows that haven't reported, are overdue or have a conflict or note stay. NOTES.md asks this too.
5. **Should a row with a code and a missing cell get a note?** Under
   `#org,#date,#adm3+code,#adm3+name,#affected+hh,#affected+ind`, the row
   `DMC,2025-11-28,MAN3,900,3100` gives Madhu 3,100 families, and `DMC,2025-11-28,MAN5,40` is skipped.
6. **Should tables side by side be noticed when their places' tags differ?** Under
   `#org,#date,#adm2,#affected+hh,,#adm3,#affected+ind`, the row
   `DMC,2025-11-28,Mannar,1200,,Madhu,500` gives Madhu all 1,200 of Mannar's families.
7. **Should these columns get a note?** One with a heading and no hashtag is ignored, so if it has
   the divisions, Madhu's 900 becomes Mannar's own figure. Numbers under `#value+affected` or
   `#need+shelter` are ignored too, and so is a bare `#displaced` that holds only "about 200".
8. **Should an offset that no clock has be refused?** `2025-11-28 08:00:00-17:00` is read as 06:30
   on the 29th, so it replaces the same source's figure from 20:00 on the 28th.
9. **Are README.md's limits still acceptable?** For one, an unquoted `1,200` is read as 1 family if
   its row has room. So is a file that's cut short there, after the 1.
