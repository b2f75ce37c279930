# Reviews

## 2027-01-08, at ce9e1b5
Two bugs, and no wrong score. `parents` below is the built program, on four cores.

### What was tried
- 3,000 random runs against a separate model in exact arithmetic, with odd names, CRLF, a BOM, all
  ploidies, missing calls, roles, `--mean` and many shapes of blocks. Both tables, the exit code and
  the summary, apart from its line on loads, always matched.
- Helpers that die, hang, stop, slow down, close their output, or cut short or repeat a reply, at
  random, with a watcher on the pipes. None was asked to exceed its limit or to compare a block that
  it lacked, and every pair had its right score or a stated failure.
- Input that's cut short, doubled, piped, linked or emptied during the run, and the program's own
  output as input. Signals at each stage, `nohup`, two runs for one folder, and limits on memory,
  open files and file size.
- 20,000 plants of 2,000 markers (52 s), 1,000 of a million (15 s), and 20 seed parents among
  200,000 (1.4 s). The loads for 400 mixes of groups, each in three orders.

### Bug 1: one hung helper and one bad block stop all the helpers for ten minutes
**Input.** 300 plants, the default options, and a helper that crashes whenever it's sent block 5.
One of its processes also hangs, on its second comparison.

    (echo plant,ploidy,calls; seq -f 'p%g,2,0012' 300) > plants.csv
    cat > flaky <<'END'
    #!/usr/bin/env python3
    import os, subprocess, sys, time
    real = subprocess.Popen(["./parents"] + sys.argv[1:], stdin=-1, stdout=-1)
    requests, compared = sys.stdin.buffer, 0
    while reply := real.stdout.readline():
        os.write(1, reply)
        line = requests.readline()
        words = line.split()
        if words[:2] == [b"load", b"5"]: os._exit(1)
        if words[0] == b"load": line += requests.read(int(words[2]) * int(words[3]))
        compared += words[0] == b"compare"
        if compared == 2 and os.system("mkdir hung 2>/dev/null") == 0: time.sleep(3600)
        real.stdin.write(line); real.stdin.flush()
    END
    chmod +x flaky; rm -rf hung crosses
    ./parents score plants.csv --out crosses --helpers 4 --helper-program ./flaky

**Right answer.** The run ends in a few seconds, with block 5's pairs failed and the rest scored.
It takes 2 s with only the hang, and 1 s with only the bad block. SPEC.md says that unfinished pairs
are reassigned when a helper slows down or dies, and README.md that idle helpers take over after
`--patience`, which is 2 s. README.md does keep a tile's last attempt for a helper that has finished
a comparison, but the one that's waited for here has been stuck for far longer than `--patience`.

**What it did.** It took 601 s. From the 2nd second to the 600th the hung helper was the only one
running, and nothing was printed. Then that helper timed out, and the rest took one second. The
scores were right. With `--timeout 20s`, a like helper took 22 s in six runs of six, on two helpers
and on four.

### Bug 2: with large blocks, a helper takes up to 40 times the memory that README.md gives
**Input.** Random plants of 2,000 markers, with only `--block-size` set.

**Right answer.** README.md says that a helper needs about max-blocks × block-size × markers / 2
bytes. That's how an owner with a small computer would choose a block size: with few markers, it
says that blocks of thousands are cheap. Either the program should keep near it, or README.md should
give what's really needed.

**What it did.** These are peaks of resident memory. README.md has no figure for how the main
process grows with the blocks.

| Plants | `--block-size` | README.md | Largest helper | Main process |
|-|-|-|-|-|
| 4,000 | 1,000 | 4 MB | 52 MB | 89 MB |
| 4,000 | 2,000 | 8 MB | 165 MB | 178 MB |
| 8,000 | 4,000 | 16 MB | 638 MB | 695 MB |
| 8,000 | 32, the default | 0.1 MB | 2 MB | 14 MB |

### For the owner to decide
These follow the written rules, or no rule covers them, but each could hurt.
1. **A poor sample is often named as the least related.** Of 100 plants drawn alike, with 5% of
   their calls missing, one had only 27% of its calls, which is near the default minimum. `--mean`
   named it in 22 of 120 runs (40, 200 and 2,000 markers), where chance would give about one. At
   the extreme, a plant with one scored pair of four, on two markers, gave
   `lowest mean relatedness 0.000000: A`. Should the summary say how many pairs a mean rests on, or
   pass over such plants? This goes with the open question in NOTES.md.
2. **After a tile fails, the plant that's named depends on the input's order.** With a helper that
   crashes on block 6 of 300 plants, the summary named p116, and for the reversed file p208. With no
   failure it's p208. NOTES.md allows this and the exit code is 1, but the ticket says that the order
   never matters, and the line has no warning.
3. **If helpers have memory for fewer blocks than `--max-blocks`, more helpers lose pairs.** For 300
   plants of 400,000 markers, with the built-in helper started by a script under `ulimit -d 100000`,
   `--helpers 1` scored every pair, and `--helpers 4` left 1,024 without a score. So did
   `ulimit -d 80000`. A newly started helper can do any tile there, but README.md's rule keeps the
   last attempt for one that has already compared.
4. **A second `--ploidies` silently replaces the first.** For three diploids,
   `--ploidies 2x2 --ploidies 4x2` gives empty tables, `3 pairs not eligible` and exit code 0.
5. **Another helper is believed,** as README.md says and the owner has accepted. One that answers
   `0:4` for two plants that share no marker gets them 0.000000 and exit code 0.

### What README.md called proved
In a scratch copy, these six slips were made at once, and `stet prove` still passed. None is in the
program. README.md now says that each of these jobs is only tested.
- The schedule forgets a helper's blocks after each comparison, so it would overfill that helper.
- The runner reports a helper as lost before its process has ended.
- A row of scores.csv has `0` in place of `NA`.
- A helper that timed out is said to have died.
- The built-in helper stores a block's plants in reverse, so pairs get each other's scores.
- The schedule is given a tile besides those that were planned.

## 2027-01-08, second review, at 7b84961
Three more bugs: wrong scores from an input that's overwritten while it's read, and two runs of
minutes where seconds would do. This review looked where the one above didn't, also on four cores,
and didn't check again what's called proved.

### What was tried
- The time and the loads for up to 256 helpers, blocks of 1 to 32 plants, limits of 4 to 2,000
  blocks, and a helper that's slow on either side of `--patience`.
- Helpers that hang before `ready`, leave after some number of requests, flood standard error,
  ignore SIGTERM or start daemons. No daemon outlived a run, even one that was killed.
- During a run: the input overwritten, renamed over or added to, the output's parent moved, the
  hidden folder or `$TMPDIR` removed, and the program's file replaced before its helpers were killed.
- Odd paths, a link in the hidden folder's place, one output inside another, closed or full standard
  streams, an empty environment, an ignored SIGCHLD and a pipe that pauses for 35 s. All were fine.
- Latin-1, UTF-16, bare CRs, semicolons and stray quotes were refused, with their line. Names with
  control characters or of 200 KB, and plants of 300 million markers, were scored rightly.

### Bug 1: an input that's overwritten while it's read gives wrong scores, with no warning
**Input.** Two versions of a file, each of 300 clones. One is written over the other, in place.

    for call in 0 2; do python3 -c "
    print('plant,ploidy,calls')
    for i in range(300): print(f'p{i},2,' + '$call' * 1000000)" > v$call.csv; done
    cp v0.csv plants.csv; rm -rf crosses
    ./parents score plants.csv --out crosses & sleep 0.03
    dd if=v2.csv of=plants.csv bs=1M conv=notrunc; wait $!

**Right answer.** Every score is 1.000000, as it is for either version, or the run stops with exit
code 2 because its input changed.

**What it did.** In eight runs of eight, it exited with 0 and wrote scores from a mix of the two. In
the first, 16,948 pairs of clones got 0.000000, and 299 got 0.041693 or 0.958307, which takes a
plant that's in neither file. This should be rare in use, since the write has to fall within the
reading. A plain `cp` in place of `dd` was refused eight times of eight, with `it's busy`, but gave
the same kind of mix when the run was suspended during the copy. `mv` did no harm.

### Bug 2: a slow helper keeps minutes of work while the others are idle
**Input.** 2,000 plants and a generous `--max-blocks`. One helper of four takes 1.5 s for each
answer, which is within the default `--patience`.

    (echo plant,ploidy,calls; seq -f 'p%g,2,0012' 2000) > plants.csv
    cat > slow <<'END'
    #!/bin/sh
    mkdir first 2>/dev/null || exec ./parents "$@"
    ./parents "$@" | while read -r reply; do sleep 1.5; echo "$reply"; done
    END
    chmod +x slow; rm -rf first crosses
    ./parents score plants.csv --out crosses --helpers 4 --max-blocks 64 --helper-program ./slow

**Right answer.** The run ends in a few seconds. SPEC.md says that unfinished pairs are reassigned
when a helper slows down, and README.md that "an idle helper takes half of another's remaining
tiles". Waiting for one answer is within `--patience`, but leaving that helper over a hundred more
to give isn't what either describes.

**What it did.** It took 215 s, in two runs of two, with the right scores. The three quick helpers
were already idle at the 5th second, and had done nothing more a minute later. With `--patience 1s`
it took 1.3 s, but nothing tells the user that a helper is slow.

| `--max-blocks` | No delay | 1.5 s an answer | 2.5 s an answer, or hung |
|-|-|-|-|
| 4, the default | 0.4 s | 15 s | 2 s |
| 16 | 0.5 s | 53 s | 2 s |
| 32 | 0.4 s | 87 s | 2 s |
| 64 | 0.8 s | 215 s | 2 s |

### Bug 3: with small blocks, a higher `--max-blocks` makes a healthy run twelve times slower
**Input.** 8,000 plants in blocks of 4, with the built-in helper.

    (echo plant,ploidy,calls; seq -f 'p%g,2,0012' 8000) > plants.csv; rm -rf crosses
    ./parents score plants.csv --out crosses --helpers 4 --block-size 4 --max-blocks 500

**Right answer.** It takes no longer than with `--max-blocks 4`, since the comparisons are the same
and there are far fewer loads. Nothing in README.md warns against giving helpers more room.

**What it did.** It took 268 s, and wrote the same scores.csv. After two minutes, the main process
had used a whole core throughout, and each helper 2 s. 2,000 plants with `--block-size 1` and
`--max-blocks 1000` also took minutes. At the default block size, a limit of 100 cost nothing.

| `--max-blocks` | Loads | Time |
|-|-|-|
| 4 | 667,652 | 23 s |
| 100 | 21,510 | 68 s |
| 500 | 7,010 | 268 s |

### For the owner to decide
1. **An input that's still being written passes for a whole one.** Started while the file had 100 of
   its 300 plants, a run scored those and exited with 0. A line that's added during the reading is
   left out too. Should the summary say how many plants were read?
2. **`mkdir crosses` during a run throws the whole run away.** It ends with `it already exists` and
   exit code 2, and removes the finished tables. Rule 7 asks that nothing be replaced, but they
   could be kept under another name.
3. **Helpers are killed at the end of a good run, with no time to tidy up.** A wrapper script ran
   neither its last line nor its trap for SIGTERM, so a helper's temporary files would stay.
   "Writing a helper" doesn't say so.
4. **Three helpers that hang before `ready` can keep a healthy fourth from starting.** For an input
   of one tile, the run waited the whole `--timeout` (20 s here), where two such helpers cost 4 s.
5. **A helper that exits after each comparison loses pairs only if there are several.** For 1,000
   plants, `--helpers 1` scored every pair, and `--helpers 4` left 1,024 without a score in 3 runs
   of 11, with the failure stated. This is like the third item of the review above.
