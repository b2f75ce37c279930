# Every Pair of Parents

`parents` helps banana breeders to choose parents that aren't closely related. It reads the plants'
marker data, gives every pair a relatedness score, and lists each plant's least related partners.

It runs on Linux, and is made for marker data that doesn't fit in memory. Helper processes each hold
a few *blocks* of plants, and `parents` plans which ones, so that little has to be sent twice. If a
helper slows down or dies, the others take over its work.

## Scoring every pair
From the project's folder, these commands build the program and score three plants.

    stet build -o tmp/parents
    cat > tmp/plants.csv <<END
    plant,ploidy,calls
    Calcutta 4,2,0012
    Pisang Lilin,2,221.
    Mbwazirume,3,...3
    END
    tmp/parents score tmp/plants.csv --out tmp/crosses --partners 1

The input has a line for each plant, with its name, its ploidy from 1 to 9, and its calls. `calls`
has a character for each marker, in the same order for every plant. That's the number of copies of
the alternate allele, or a dot for no call. The run prints a summary:

    2 pairs scored, 1 without a score
    1 block, 1 load, 9 bytes of plants sent
    1 pair below --min-shared 1

It also makes the folder that `--out` names, and writes two tables there. That folder mustn't exist
yet, and its parent must.

    ==> scores.csv <==
    plant_a,plant_b,relatedness,shared_markers,failure
    Calcutta 4,Pisang Lilin,0.333333,3,
    Calcutta 4,Mbwazirume,1.000000,1,
    Pisang Lilin,Mbwazirume,NA,0,too few shared markers

    ==> partners.csv <==
    plant,rank,partner,relatedness,shared_markers,unscored_partners
    Calcutta 4,1,Pisang Lilin,0.333333,3,0
    Pisang Lilin,1,Calcutta 4,0.333333,3,1
    Mbwazirume,1,Calcutta 4,1.000000,1,1

Relatedness is identity by state: 1 minus the mean of |a / ploidy of A − b / ploidy of B| over the
markers that were called in both plants. It isn't a kinship coefficient. A pair without a score has
`NA` and a reason. Any of a plant's `unscored_partners` may be less related than those listed. A
plant with no scored partner has one row in partners.csv, with `NA` for its rank. Names are written
exactly as they're given, so a spreadsheet may take one such as `=1+1` for a formula.

The exit code is 0 if every pair in the tables has a score, and 1 if some have none, as in this
example. It's 2 if the run failed.

## Options
| Option | Default | |
|-|-|-|
| `--partners N` | 5 | How many partners to list for each plant |
| `--mean` | off | Also give each plant's mean relatedness, and name the lowest |
| `--roles FILE` | every plant is `both` | Which plants may be seed or pollen parents |
| `--ploidies LIST` | any | The allowed crosses, such as `4x2,2x2` |
| `--min-shared N` | a quarter of the markers, up to 1,000 | The fewest shared markers that give a score |
| `--helpers N` | one for each CPU | How many helpers to run |
| `--max-blocks N` | 4 | How many blocks a helper may hold |
| `--block-size N` | 32 | How many plants are in a block |
| `--patience TIME` | 2s | Idle helpers take over from one that holds them up this long |
| `--timeout TIME` | 10m | A helper whose answer takes this long is killed and replaced |
| `--helper-program PROGRAM` | built in | Another helper to run |

Repeating an option that takes a value is a mistake, even with the same value, and exits with 2.

## Scoring only the crosses that can be made
These two options work alone or together.
- `--roles FILE` is CSV with the header `plant,role`, and is read like the plants' file. A role is
  `seed`, `pollen`, `both` or `none`, and an unlisted plant is `none`.
- `--ploidies 4x2,2x2` lists the allowed crosses: the seed parent's ploidy, `x`, and the pollen
  parent's, each from 1 to 9.

Two different plants are an *eligible* pair if one can be the seed parent and the other the pollen
parent, with their ploidies allowed that way round. Without either option, every pair is. A pair
that works both ways is still one pair. For the plants above, `--ploidies 3x2` gives:

    ==> scores.csv <==
    plant_a,plant_b,relatedness,shared_markers,failure,role
    Calcutta 4,Mbwazirume,1.000000,1,,pollen
    Pisang Lilin,Mbwazirume,NA,0,too few shared markers,pollen

    ==> partners.csv <==
    plant,rank,partner,relatedness,shared_markers,unscored_partners,role
    Calcutta 4,1,Mbwazirume,1.000000,1,0,pollen
    Pisang Lilin,NA,,NA,NA,1,NA
    Mbwazirume,1,Calcutta 4,1.000000,1,1,seed

With either option, the tables have only eligible pairs, and one more column, for what the row's
first plant can be in that pair: `seed`, `pollen` or `both`, or `NA` if there's no partner. A `none`
plant has no rows. The other pairs are never failures, and a line of the summary counts them, as
in `1 pair not eligible`. A mistake in either option stops the run with exit code 2.

The work shrinks too, and the input needn't be sorted. 20 seed parents scattered among 2,000 pollen
parents take 64 loads on one helper, where all their pairs take 694. Writing the tables can take
more memory, since each *group* of plants with the same possible partners is followed separately:
20,000 plants in a mix of three roles and three ploidies took 73 MB.

## Finding the plants least related to the rest
`--mean` adds a last column to partners.csv, with the mean of all the scores of the row's first
plant, however many partners are listed. It comes from the scores as scores.csv shows them, and is
rounded like one. For the plants above, `--partners 1 --mean` gives:

    plant,rank,partner,relatedness,shared_markers,unscored_partners,mean_relatedness
    Calcutta 4,1,Pisang Lilin,0.333333,3,0,0.666666
    Pisang Lilin,1,Calcutta 4,0.333333,3,1,0.333333
    Mbwazirume,1,Calcutta 4,1.000000,1,1,1.000000

The summary then ends with `lowest mean relatedness 0.333333: Pisang Lilin`. In a tie it names the
first in the input, and if no plant has a mean, it's `lowest mean relatedness NA`.

A pair without a score is left out of both the sum and the count, so that it isn't read as zero. A
plant with no scored pair, such as a failed sample or one in no eligible pair, has `NA`. Look at
`unscored_partners` before you choose by a mean: Pisang Lilin's rests on one of its two pairs.

A poor sample that's just above the minimum of shared markers can have the lowest mean by chance.
Means also tend to rise with ploidy, so compare them within one ploidy.

## Failed and poor samples
A failed sample has so few calls that it can look unrelated by chance. So a pair needs a minimum of
shared markers for a score: a quarter of the input's markers, rounded up, or 1,000 if that's less.
That's a rule of thumb, and a poor sample just above it still has less certain scores than the rest.
`--min-shared` replaces it, with a higher or a lower number. If any pairs have `too few shared
markers`, the summary's third line counts them, as in `2 pairs below --min-shared 3`.

## Memory, disk and time
On four cores, 1,000 plants of a million markers took 15 s, with no process over 65 MB, and 20,000
plants of 2,000 markers took 37 s, with none over 33 MB.
- With blocks near the default size, a helper needs about max-blocks × block-size × markers / 2
  bytes, which is 64 MB for a million markers.
- That formula is wrong for large blocks, since it leaves out the scores of two blocks' pairs. For
  4,000 plants of 2,000 markers with `--block-size 2000`, it gives 8 MB, but a helper took 165 MB
  and the main process took 178 MB.
- Small blocks with a high limit are slow. 4,000 plants in blocks of 4 took 9 s with
  `--max-blocks 4`, and 22 s with `--max-blocks 500`.
- The partners are ranked in memory, so listing all of them is costly. For 4,000 plants, that took
  28 s and 394 MB.
- Scratch files in `$TMPDIR`, or else /var/tmp, take half a byte for each call and 12 bytes for each
  pair that's compared.

## If something changes during a run
Don't make the output folder while a run is going. The run never replaces anything, so it exits with
2 when it comes to save its tables, and they're lost.

If a named plants' or roles' file has another size or modification time after it's read than when it
was opened, the run says that it changed, and exits with 2 before anything is compared. Renaming
another file over it is harmless, and so is a change after it's read. This can't notice a
half-written file whose writer has paused, or a change that keeps both the size and the time, as one
may that puts the time back, goes through a memory mapping, or comes within the same tick of the
disk's clock as the write before. Standard input and pipes aren't checked.

If only the closing summary can't be printed, the tables are still saved. The exit code is then 101,
or 141 for a closed pipe.

## How the work is planned
A *tile* is all the pairs between two blocks, or within one. A helper with room for c blocks keeps
c − 1 in place and passes the later ones through its last slot, so each load serves c − 1 tiles. An
idle helper takes half of another's remaining tiles, if that's worth the extra loads.

A helper is *slow* if one answer takes it `--patience`, or if it's still busy that long after a
helper over twice as quick, or one that isn't started yet, had nothing to do. Idle helpers then take
all its remaining tiles, and repeat the one that it's on. The first answer counts.

A tile fails only after it has cost at least three helpers, or if no helper can be started, and it
never costs more than six.
- Its third attempt is kept for a helper that has finished a tile of as many blocks, as long as
  another is running that has, or still may. So if there's memory for only some of the helpers,
  those do the work, and the rest wait.
- If all the helpers that it's kept for are slow, a new one earns the attempt by an *audition*: it
  compares some other tile of two blocks first. So a hung helper isn't waited for. After six
  auditions have come to nothing, or if there's no tile for one, as in an input of two blocks, the
  run does wait, for up to `--timeout`, since the slow helper may have all the memory. A new helper
  that repeats a slow one's tile counts toward those six.
- Three helpers that hang on one tile may also keep a fourth waiting for `--timeout`. That stops one
  tile from hanging every helper.
- If the helper that's lost on a third or later attempt had done other work, a new one tries too,
  unless three have hung on that tile. So helpers that have memory for two blocks, but not for
  `--max-blocks`, still score every pair. If the new one is lost, the tile fails, even if a slow
  helper still has it.

If memory is short in both ways, for all the helpers and for each one's `--max-blocks`, some pairs
can still fail with `helper died`. Lower `--helpers` or `--max-blocks` then.

A run on all pairs puts every plant in a block and sends it to a helper, even if it's the only one.
With `--roles` or `--ploidies`, only the plants of eligible pairs go into blocks, and only the tiles
that have such a pair are compared. The groups with the most possible partners come first, so theirs
are the blocks that stay in place. Where it saves loads, a group is moved along so that it begins a
new set of c − 1 blocks, and other plants fill the gap.

## Writing a helper
A helper is started as `PROGRAM helper --max-blocks N`, and can't be kept in `$TMPDIR` or /var/tmp.
It prints `ready`, and then answers each request on its standard input with one line.

| Request | Answer |
|-|-|
| `load BLOCK PLANTS BYTES`, and after that line, PLANTS records of BYTES bytes each | `loaded BLOCK` |
| `drop BLOCK` | `dropped BLOCK` |
| `compare A B` | `scores A B`, and a word for each pair |

A record is a byte for the ploidy, and then two calls to a byte, with the earlier in the low four
bits. 15 means no call, and also pads the last byte. A pair's word is `MILLIONTHS:SHARED_MARKERS`,
or `-` if no markers are shared. Pairs are ordered by A's plant and then B's. If A is B, each plant
is paired only with later ones. With `--roles` or `--ploidies`, blocks don't follow the input's
order, so a pair's score mustn't depend on which plant comes first.

Whoever chooses a helper answers for it. Its word is taken, with no recomputing and no checksum, so
if it answers `0:1` for plants that share no marker, or says `loaded` early, it's believed.

Helpers are killed when a run ends, even one that succeeds, and have no time to clean up. So any
temporary files that a helper has made are left behind.

A run doesn't stop early when helpers keep hanging, since later tiles may still get scores. A helper
that always hangs after `ready` costs three `--timeout`s for each tile. With the defaults, 1,000
plants make 528 tiles, which can take up to 11 days and give no score. So try a new helper on a
small input first, with a short `--timeout` such as `5s`.

## What's proved, and what's tested
What's proved holds for every input, in any run that doesn't stop with a panic. What's only tested
has been tried on examples and on generated cases. The proofs cover the stages that a score goes
through, and the pipes and files between those stages are only tested. To check both, run
`stet prove --thorough` and `stet test --thorough --scripts`.

These things are proved of the scores:
- A plant's calls are packed without any being changed, moved or invented. If the built-in helper
  accepts a plant's record, it gets that same plant.
- The built-in helper's score is identity by state as defined above, rounded to the nearest
  millionth, with halves going to the even digit. It has none just when no marker is shared. The
  order of two plants doesn't matter, and clones score 1 however many of their calls are missing.
- Its answer has each pair's own score, at the position where the scheduler looks for that pair.
  That a block's plants are sent and kept in the right order is only tested.

These are proved of the eligible pairs:
- They follow the rule above, for the roles and ploidies that were read, and so does what each plant
  can be in its pair. Without either option, they're all the pairs.
- With either option, the blocks have each plant that's in an eligible pair once, and no other, and
  only the last block may be short. Only those plants are picked to be sent to a helper.
- Every eligible pair is in a planned tile, and with either option every planned tile has such a
  pair. That no other tile is compared is only tested.

These are proved of the values in the tables, if the scratch file doesn't change while it's read.
Turning those values into text is only tested, and that includes writing `NA` for a missing score or
mean.
- Every eligible pair gets exactly one row of scores.csv, in the input's order, and no other pair
  gets one. The row gets its tile's failure, or else that pair's own stored answer. An answer counts
  as a score just if the pair shares at least the minimum of markers.
- That minimum is `--min-shared`, or else the default above, whatever the blocks and helpers.
  Counting the input's markers is only tested.
- A missing score is still missing after it's encoded for the scratch file and decoded, and is never
  ranked.
- A plant's partners are those with the lowest scores among its eligible pairs. There are
  `--partners` of them, unless fewer have a score. Each gets one row of partners.csv, with its rank,
  lowest first and with ties in the input's order. `unscored_partners` counts the plant's eligible
  pairs that have no score.
- A plant's mean is over just its eligible pairs that have a score, and is rounded like a score.
  It's missing just if none has one. It's never below the plant's lowest score, and the same scores
  give the same mean in any order, whatever `--partners` is. Each row that lists one of the plant's
  partners is given that mean.
- The plant that's chosen for the summary has the lowest mean, and is the first that has it. None is
  chosen just if no plant has a mean. Printing its name and mean is only tested.
- No plant's name has a line feed or a carriage return in it.

These are proved of the helpers' work:
- When the scheduling finishes, every tile that it was given has an outcome, which is its scores or
  a failure, in whatever order helpers answer, stall or die. An outcome is never replaced.
- A tile gets scores only from the answer to a comparison that was asked for. It fails only after
  the schedule has counted three helpers lost on it, or has given up starting any. Noticing a loss,
  the reason that's stated, when to give up, the limit of six and who gets each attempt are only
  tested.
- The limit that the schedule keeps to is the user's `--max-blocks`, and so is the one that any
  helper is told.
- The schedule keeps a list of the blocks that each helper holds, and adds one only when that helper
  confirms its load. It asks for a comparison only if both blocks are on the list, and for a load
  only if the list is below the limit and lacks that block. That the list never forgets a block is
  only tested, and the rule that no helper holds more than its limit depends on that too.
- A helper is sent only the requests that the schedule chose, and the schedule is told only of
  replies that were read. Turning requests into bytes, and bytes into replies, is only tested.
- A reply isn't accepted while its request or block is still waiting to be sent. Keeping track of
  what's waiting is only tested. Up to 256 KB may count as sent before the helper has read it, but
  no later request can overtake it.
- A helper is timed from each start or request until its answer or its loss, and at no other time.
  A check of those times ends just the helpers that have reached `--timeout`. The clock, how often
  it's checked, and `--patience` are only tested.

Every reply is checked as it arrives. It has to answer the request that was made, have a word for
each pair, and have numbers in range, or its helper is replaced. The built-in helper also refuses to
exceed its limit, or to compare a block that it lacks. Nothing checks a `--helper-program`'s
arithmetic.

The rest is only tested:
- The plants, the roles and the list of ploidies are read correctly, each block is sent with its own
  records, and the scratch files give back what was written. Whole runs of the built program are
  compared with an exact plain version, and runs with roles or ploidies with a run on all pairs.
- A plant that has no scored partner gets its row, and the `role` column, the summary and the exit
  code are right.
- Whole runs give the same means for a shuffled input and other block sizes, and `--mean` changes
  nothing else in the tables, the summary, the exit code or the requests to a helper.
- Every run ends, and the others finish the work of a helper that stalls, dies or babbles. With one
  or two helpers hung or slow, small runs end within five times `--patience`, even while the others
  die of a bad block or of short memory.
- More helpers lose no pair that one would score, if each has memory for two blocks, or exits after
  a few comparisons, or if there's memory for only some of them.
- An input that changes while it's read is refused, and so is a repeated option.
- Healthy helpers' loads are within 15% of a lower bound, for 60 blocks, 1 or 4 helpers and limits
  of 2, 4 and 8. For 4 and 8, they're also counted on the pipes of a whole run.
- For 20 parents among 2,000, each block is sent once. For five mixes of large groups, one helper's
  loads are within 20% of a lower bound. The order of the groups is a rule of thumb, so some mixes
  take more loads than the best order would.
- The tables appear whole and together and replace nothing, despite kills, power cuts and failing
  disks, and no helper outlives the run.

## Finding your way in the code
The modules are in src/, and NOTES.md has the rules that a change must keep.
- `main` carries out what `command_line` describes, and `scoring` takes a run through its stages.
- `plants` and `roles` read their files through `inputs`, and `eligibility` chooses the pairs.
- `placement` puts the plants in blocks, and `schedule` decides what each helper does next. It keeps
  the waiting tiles in `backlog` and `routes`, each helper's state in `seats` and `holdings`, and
  the outcomes in `ledger`. `attempts` says who may try a tile and when it's given up, and `paces`
  says who is slow. None of these does any input or output.
- `runner` and `link` handle the processes and pipes. `helper` is at the other end, and `genotype`
  has its arithmetic.
- `results` stores the scores, `partners` ranks them, and `tables` and `summary` write them out.

A module's tests are in it or beside it. Those in src/runs/ try whole runs on a simulated machine,
with a file for each subject, and the scripts in test/ try the built program.
