# Reviews

## 2027-01-08, at ce9e1b5
Two bugs, and no wrong score. `parents` below is the built program, on four cores.

### What was tried
- 3,000 random runs against a separate model in exact arithmetic, with odd names, CRLF, a BOM, all
  ploidies, missing calls, roles, `--mean` and many shapes of blocks. Both tables, the exit code and
  the summary, apart from its line on loads, always matched.
- Helpers that die, hang, stop, slow down, close their output, or cut short or repeat a reply, at
  random, with a watcher on the pipes. None was asked to exceed its limit or to compare a block that
  it lacked, and every pair had its right score or a stated failure.
- Input that's cut short, doubled, piped, linked or emptied during the run, and the program's own
  output as input. Signals at each stage, `nohup`, two runs for one folder, and limits on memory,
  open files and file size.
- 20,000 plants of 2,000 markers (52 s), 1,000 of a million (15 s), and 20 seed parents among
  200,000 (1.4 s). The loads for 400 mixes of groups, each in three orders.

### Bug 1: one hung helper and one bad block stop all the helpers for ten minutes
**Input.** 300 plants, the default options, and a helper that crashes whenever it's sent block 5.
One of its processes also hangs, on its second comparison.

    (echo plant,ploidy,calls; seq -f 'p%g,2,0012' 300) > plants.csv
    cat > flaky <<'END'
    #!/usr/bin/env python3
    import os, subprocess, sys, time
    real = subprocess.Popen(["./parents"] + sys.argv[1:], stdin=-1, stdout=-1)
    requests, compared = sys.stdin.buffer, 0
    while reply := real.stdout.readline():
        os.write(1, reply)
        line = requests.readline()
        words = line.split()
        if words[:2] == [b"load", b"5"]: os._exit(1)
        if words[0] == b"load": line += requests.read(int(words[2]) * int(words[3]))
        compared += words[0] == b"compare"
        if compared == 2 and os.system("mkdir hung 2>/dev/null") == 0: time.sleep(3600)
        real.stdin.write(line); real.stdin.flush()
    END
    chmod +x flaky; rm -rf hung crosses
    ./parents score plants.csv --out crosses --helpers 4 --helper-program ./flaky

**Right answer.** The run ends in a few seconds, with block 5's pairs failed and the rest scored.
It takes 2 s with only the hang, and 1 s with only the bad block. SPEC.md says that unfinished pairs
are reassigned when a helper slows down or dies, and README.md that idle helpers take over after
`--patience`, which is 2 s. README.md does keep a tile's last attempt for a helper that has finished
a comparison, but the one that's waited for here has been stuck for far longer than `--patience`.

**What it did.** It took 601 s. From the 2nd second to the 600th the hung helper was the only one
running, and nothing was printed. Then that helper timed out, and the rest took one second. The
scores were right. With `--timeout 20s`, a like helper took 22 s in six runs of six, on two helpers
and on four.

### Bug 2: with large blocks, a helper takes up to 40 times the memory that README.md gives
**Input.** Random plants of 2,000 markers, with only `--block-size` set.

**Right answer.** README.md says that a helper needs about max-blocks × block-size × markers / 2
bytes. That's how an owner with a small computer would choose a block size: with few markers, it
says that blocks of thousands are cheap. Either the program should keep near it, or README.md should
give what's really needed.

**What it did.** These are peaks of resident memory. README.md has no figure for how the main
process grows with the blocks.

| Plants | `--block-size` | README.md | Largest helper | Main process |
|-|-|-|-|-|
| 4,000 | 1,000 | 4 MB | 52 MB | 89 MB |
| 4,000 | 2,000 | 8 MB | 165 MB | 178 MB |
| 8,000 | 4,000 | 16 MB | 638 MB | 695 MB |
| 8,000 | 32, the default | 0.1 MB | 2 MB | 14 MB |

### For the owner to decide
These follow the written rules, or no rule covers them, but each could hurt.
1. **A poor sample is often named as the least related.** Of 100 plants drawn alike, with 5% of
   their calls missing, one had only 27% of its calls, which is near the default minimum. `--mean`
   named it in 22 of 120 runs (40, 200 and 2,000 markers), where chance would give about one. At
   the extreme, a plant with one scored pair of four, on two markers, gave
   `lowest mean relatedness 0.000000: A`. Should the summary say how many pairs a mean rests on, or
   pass over such plants? This goes with the open question in NOTES.md.
2. **After a tile fails, the plant that's named depends on the input's order.** With a helper that
   crashes on block 6 of 300 plants, the summary named p116, and for the reversed file p208. With no
   failure it's p208. NOTES.md allows this and the exit code is 1, but the ticket says that the order
   never matters, and the line has no warning.
3. **If helpers have memory for fewer blocks than `--max-blocks`, more helpers lose pairs.** For 300
   plants of 400,000 markers, with the built-in helper started by a script under `ulimit -d 100000`,
   `--helpers 1` scored every pair, and `--helpers 4` left 1,024 without a score. So did
   `ulimit -d 80000`. A newly started helper can do any tile there, but README.md's rule keeps the
   last attempt for one that has already compared.
4. **A second `--ploidies` silently replaces the first.** For three diploids,
   `--ploidies 2x2 --ploidies 4x2` gives empty tables, `3 pairs not eligible` and exit code 0.
5. **Another helper is believed,** as README.md says and the owner has accepted. One that answers
   `0:4` for two plants that share no marker gets them 0.000000 and exit code 0.

### What README.md called proved
In a scratch copy, these six slips were made at once, and `stet prove` still passed. None is in the
program. README.md now says that each of these jobs is only tested.
- The schedule forgets a helper's blocks after each comparison, so it would overfill that helper.
- The runner reports a helper as lost before its process has ended.
- A row of scores.csv has `0` in place of `NA`.
- A helper that timed out is said to have died.
- The built-in helper stores a block's plants in reverse, so pairs get each other's scores.
- The schedule is given a tile besides those that were planned.
