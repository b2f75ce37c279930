# Notes

## Rules that must always hold
1. Every run ends, with exactly one score or one stated failure for each eligible pair, whatever the
   helpers do. Any other pair is in neither table, never counts as unscored or below the minimum,
   and never changes the exit code.
2. A missing score is never read as zero, never makes a plant a least related partner, and never
   counts toward a mean.
3. If a pair has a score, that depends only on its two plants. It's the same whatever the minimum,
   whichever other pairs are eligible, and whichever helpers slow down or die.
4. A pair that shares fewer markers than the minimum never gets a score. The minimum depends only on
   `--min-shared` and the number of markers.
5. A plant's mean depends only on its scores in scores.csv. So it's the same however the input is
   sorted, and whatever `--block-size` and `--partners` are. (If a tile fails, the blocks decide
   which scores are lost with it.) `--mean` does nothing but add its column and its summary line.
6. No helper is asked to hold more blocks than its limit.
7. A comparison is requested only after that helper has confirmed that both blocks are loaded.
8. Loading stays near the least that the eligible pairs need, however the input is sorted. A block
   that a helper holds isn't sent to it again. With `--roles` or `--ploidies`, a plant that's in no
   eligible pair is never sent, the others fill as few blocks as possible, and a tile with no
   eligible pair is never compared.
9. A helper that slows down, hangs or dies holds up work that healthy helpers could do for only a
   few times `--patience`, whatever `--max-blocks` and `--timeout` are. There are two exceptions,
   in which the wait may last for `--timeout`:
   - A tile is kept for a slow helper, and the auditions have failed, or there's no tile for one.
   - Three helpers hang on one tile, which keeps a fourth from trying it.
10. The two tables appear whole and together, or not at all, and never replace anything.
11. No table is written from a file that was seen to change while it was read, or with an option's
    value silently dropped.

## Other rules
- The input may be `-`, for standard input. It needs its header. A line that's empty, or has only
  spaces or tabs, is skipped, even before the header, and still counts in line numbers. A line of
  commas is a mistake.
- The roles' file is read in the same way, and may be `-` unless the input is too. A role is written
  exactly, in lower case. A name that's repeated, or isn't exactly a plant's, is a mistake.
- Any mistake in the input or the roles stops the run before anything is compared, and names the
  line, and for the roles the file too. The lines of plants that aren't used are still checked.
- A file that changed while it was read is reported as changed, even if it also seemed to have a
  mistake.
- `--ploidies` has at least one cross, and no spaces or empty items. Its `x` is in lower case. A
  cross may be repeated within the list.
- Names have to differ, are compared exactly as they're given, and can't be blank or span lines: a
  line feed or a carriage return is refused, even in quotes.
- A failed tile fails all of its eligible pairs, with the way that its last helper was lost.
- A helper that fails to start three times in a row isn't started again. If that leaves none, the
  tables are still written, and the remaining pairs say so.
- `--patience` and `--timeout` are checked at least ten times a second. If the run is suspended, as
  by Ctrl-Z, at most 0.2 s of that pause counts toward them.
- Helpers are started only when there's work for them, and there are never more than plants.
- A run that's interrupted keeps no scores. After SIGKILL or a power cut, a hidden folder stays
  beside the output's place, until the next run with the same `--out` removes it.
