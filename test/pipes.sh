#!/bin/sh
# The stages behave as they do in a shell's pipeline.
set -eu
. "$(dirname "$0")/helpers.sh"

scenario "every byte gets through"
head -c 20000000 /dev/urandom > data
pipeline 'stage cat data' 'stage gzip -1' 'stage gzip -d' 'stage cat'
run 0
cmp data out || fail "the output differs"

scenario "one stage, which doesn't get our input"
pipeline 'stage cat; echo done; echo note >&2'
echo ignored | run 0
expect_output done
expect_message note

scenario "nor does the first of two"
pipeline 'stage cat' 'stage wc -c'
echo typed | run 0
expect_output 0

scenario "output is passed on as it comes"
mkfifo seen
pipeline 'stage echo first; cat seen' 'stage cat' 'stage read line; echo "$line again" > seen; cat'
run 0
expect_output 'first again'

scenario "the last failure is the exit code"
pipeline 'stage echo a; exit 3' 'stage cat; exit 4' 'stage cat'
run 4
expect_output a
pipeline 'stage kill -9 $$' 'stage cat'
run 137

scenario "a reader that leaves ends an endless writer"
pipeline 'stage yes' 'stage cat' 'stage head -n 1'
run 0
expect_output y

scenario "a reader that leaves ends a quiet writer that watches its pipe"
echo line > log
pipeline 'stage tail -f log' 'stage head -n 1'
run 0
expect_output line

scenario "our own reader leaves"
pipeline 'stage yes' 'stage cat'
{ timeout 60 "$PROGRAM" p 2> err || echo $? > code; } | head -n 1 > out
[ "$(cat code)" = 141 ] || fail "expected exit code 141"

scenario "waiting takes no processor time, even for a stage that's paused"
pipeline 'stage sleep 1; yes | head -c 1000000' \
  'stage (sleep 2; kill -CONT $$) & kill -STOP $$; cat' 'stage wc -c'
(run 0; times > times)
expect_output 1000000
tail -n 1 times | awk -F '[ms ]+' '{ exit !($2 + $4 < 0.5) }' || fail "it took $(cat times)"

scenario "a parent that ignores SIGCHLD"
pipeline 'stage echo a' 'stage cat; exec <&-; sleep 0.2; exit 3'
timeout 60 env --ignore-signal=CHLD "$PROGRAM" p > out 2> err || echo $? >> out
expect_output "$(printf 'a\n3')"

scenario "a long pipeline"
{ echo 'stage seq 100000'; yes 'stage cat' | head -n 100; echo 'stage wc -l'; } > p
run 0; expect_output 100000
expect_streams 101
