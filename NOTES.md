# Notes

## Open questions about the spec
- **Which figure is "best"?** We take the newest, whoever sent it, and the higher one in a tie, since
  too little relief does more harm than too much. No agency outranks another. Should one?
- **When do divisions beat their district's own figure?** Only when they show it to be out of date
  or too low (README.md has the rule). The sum then takes in every division's figure, even one
  that's older than the district's, since a district's figure doesn't say which division changed.
- **Are two levels enough?** We know districts (`#adm2`) and their divisions (`#adm3`). A row for a
  province, a Grama Niladhari division or a camp is left out, and the table says so.
- **Does a figure expire?** Not here. The last one stands, with its date, until another replaces it.

## Rules that must always hold
1. Nobody is counted twice: a district's figure is never added to figures for its own divisions,
   and two reports about one place are never added together.
2. A newer running total replaces the same source's older one, even if it's lower.
3. Families and people are never summed together.
4. A blank never becomes zero, and a place that hasn't reported is shown as such.
5. A figure never goes to a place that was only guessed.
6. No figure is lost in silence: a disagreement, or a row that couldn't be used, is in the table.
