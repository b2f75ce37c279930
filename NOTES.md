# Notes

## Open questions
None.

## Rules that must always hold
1. Every pair of plants has exactly one score or one stated failure, whatever the helpers do.
2. A missing score is never read as zero, and never makes a plant a least related partner.
3. No helper is asked to hold more blocks than its limit.
4. A comparison is requested only after that helper has confirmed that both blocks are loaded.
5. A helper that slows down or dies holds up no pair for good, and changes no score.
6. A block that a helper holds isn't sent to it again, and reloading stays near the least possible.
7. The two tables appear whole and together, or not at all, and never replace anything.
8. A pair that shares fewer markers than the minimum never gets a score, and neither plant is listed
   as the other's partner. The minimum never changes the score of a pair that reaches it.
9. The minimum depends only on `--min-shared` and the number of markers, and never on blocks or
   helpers.

## Other rules
- Every two different plants in the input are an eligible pair, whatever their ploidy or fertility.
- The input may be `-`, for standard input. It needs its header. A line that's empty, or has only
  spaces or tabs, is skipped, even before the header, and still counts in line numbers. A line of
  commas is a mistake.
- Any mistake in the input stops the run before anything is compared, and names the line.
- A ploidy is from 1 to 9. Names have to differ, are compared and written exactly as they're given,
  and can't be blank or span lines: a line feed or a carriage return is refused, even in quotes.
- Rows follow the input's order. Scores are rounded to six places, with halves going to the even
  digit, and partners with the same rounded score are listed in the input's order.
- A plant with no scored partner has one row in partners.csv, with `NA` for its rank.
- A failed tile fails all of its pairs, with the way that its last helper was lost.
- A helper that fails to start three times in a row isn't started again. If that leaves none, the
  tables are still written, and the remaining pairs say so.
- `--patience` and `--timeout` are checked at least ten times a second. If the run is suspended, as
  by Ctrl-Z, at most 0.2 s of that pause counts toward them.
- Helpers are started only when there's work for them, and there are never more than plants.
- The output folder mustn't exist yet, and its parent must.
- A run that's interrupted keeps no scores. After SIGKILL or a power cut, a hidden folder stays
  beside the output's place, until the next run with the same `--out` removes it.
