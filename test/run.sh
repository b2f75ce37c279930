#!/bin/sh
set -eu

printf 'load 0 2 2\n\002\000\002\041compare 0 0\n' | "$PROGRAM" helper --max-blocks 2 > replies
printf 'ready\nloaded 0\nscores 0 0 250000:2\n' | diff - replies
