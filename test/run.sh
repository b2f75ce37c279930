#!/bin/sh
# Tests the built program, $PROGRAM, with real processes, pipes and signals.
set -eu
mkdir scratch
export TMPDIR="$PWD/scratch"

# wait_for TEST...: waits up to ten seconds for the test to pass.
wait_for() {
  for _ in $(seq 100); do
    if "$@"; then return; fi
    sleep 0.1
  done
  echo "still not true: $*"
  exit 1
}

all_gone() {
  for pid in $(cat pids); do
    if [ -e "/proc/$pid/exe" ]; then return 1; fi
  done
}

# 12 plants, in blocks that are several times the size of a pipe.
awk 'BEGIN {
  print "plant,ploidy,calls"
  for (plant = 0; plant < 12; plant++) {
    printf "p%d,2,", plant
    for (marker = 0; marker < 400000; marker++) printf "%d", int(rand() * 3)
    print ""
  }
}' > plants.csv

score() { "$PROGRAM" score plants.csv --block-size 3 --max-blocks 2 --helpers 3 "$@"; }
score --out healthy

# A named pipe's time changes as it's written, which is no reason to refuse it.
mkfifo pipe
cat plants.csv > pipe &
"$PROGRAM" score pipe --out piped
diff -r healthy piped

# Nor is a change after the plants are read, which they have been once the roles are opened.
cp plants.csv edited.csv
{ echo >> edited.csv; printf 'plant,role\np0,seed\np1,pollen\n'; } > pipe &
"$PROGRAM" score edited.csv --out edited --roles pipe

# The first helper that starts runs $MISHAP, and the others are healthy.
cat > flaky <<'END'
#!/bin/sh
echo $$ >> pids
if mkdir first 2> /dev/null; then eval "$MISHAP"; exit; fi
exec "$PROGRAM" "$@"
END
chmod +x flaky

for MISHAP in \
  'echo ready; head -c 100000 > /dev/null; kill -KILL $$' \
  'echo ready; head -c 100000 > /dev/null; kill -STOP $$' \
  'echo ready; exec 0<&-; sleep 600 & echo $! >> pids; wait' \
  'echo ready; read -r _ block _; echo "loaded $block"; sleep 600' \
  'echo ready; cat /dev/zero'
do
  export MISHAP
  rm -rf first troubled
  score --out troubled --helper-program ./flaky --patience 100ms
  diff -r healthy troubled
  wait_for all_gone
done

# The scheduler is suspended, as by Ctrl-Z, for longer than the time limit. That's no helper's fault.
export MISHAP='touch started; until [ -e resumed ]; do sleep 0.1; done; exec "$PROGRAM" "$@"'
rm -rf first
"$PROGRAM" score plants.csv --out paused --helper-program ./flaky --timeout 4s 2> log &
scheduler=$!
wait_for test -e started
kill -STOP $scheduler
sleep 5
kill -CONT $scheduler
touch resumed
wait $scheduler
diff /dev/null log
diff -r healthy paused

# However the scheduler is ended, it leaves no helper and no table.
export MISHAP='echo ready; touch stuck; sleep 600'
for ending in KILL:137 TERM:143; do
  rm -rf first stuck
  "$PROGRAM" score plants.csv --out ended --helpers 1 --helper-program ./flaky &
  scheduler=$!
  wait_for test -e stuck
  kill "-${ending%:*}" $scheduler
  status=0
  wait $scheduler || status=$?
  test $status = "${ending#*:}"
  test ! -e ended
  wait_for all_gone
done

# The second of those runs also cleared away the first one's unfinished folder.
test -z "$(ls -A | grep '^\.')"
test -z "$(ls -A scratch)"
