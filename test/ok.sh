#!/bin/sh
# Stages that may succeed with another exit code than 0.
set -eu
. "$(dirname "$0")/helpers.sh"

scenario "a listed code isn't a failure, even in the last stage"
pipeline 'stage echo hi' 'stage grep nope' 'ok 1' 'stage wc -l'
run 0 --quiet; expect_output 0; expect_silence
pipeline 'stage echo hi; exit 125' 'ok 7 0 7' 'ok 125' 'stage grep -c nope' 'ok 1'
run 0 --quiet; expect_output 0; expect_silence

scenario "nor is it in a run without its store"
touch .repipe
pipeline 'stage echo hi; exit 3' 'ok 3' 'stage grep -c nope' 'ok 1'
run 0; expect_output 0
[ "$(wc -l < err)" = 1 ] || fail "it said more than that it's not saving"

scenario "the stage's output, and the streams after it, are saved and picked up"
printf 'x\ny\n' > a
printf 'x\nz\n' > b
pipeline "$(logged 1 'diff a b')" 'input a b' 'ok 1' "$(logged 2 "grep '^>'")" 'stage cat'
run 0; expect_output '> z'; expect_ran '1 2'
run 0 --quiet; expect_output '> z'; expect_ran ''; expect_silence
run 0 --redo 2; expect_output '> z'; expect_ran 2

scenario "adding the line, or a code, leaves the saved streams usable"
reading() { pipeline "stage $1" "$2" 'stage cat'; }
echo old > db
reading 'cat db' ''; run 0; expect_output old
echo new > db
reading 'cat db' 'ok 1'; run 0; expect_output old
reading 'cat db; exit 1' 'ok 1'; run 0; expect_output new
echo newer > db
reading 'cat db; exit 1' 'ok 4 1'; run 0; expect_output new

scenario "a stream isn't picked up once its code is off the list, even if it was made from a copy"
listing() { pipeline "$(logged 1 'echo a')" "$(logged 2 'cat; exit 1')" "$1" "$(logged 3 "$2")" 'stage cat'; }
listing 'ok 1' cat; run 0; expect_ran '1 2 3'
listing 'ok 1' rev; run 0; expect_ran 3
listing 'ok 2' rev; run 0 --dry-run
grep -q '^stage 2  run .*exited with 1' out || fail "the dry run said: $(cat out)"
expect_streams 4
run 1; expect_ran '2 3'; expect_output a; expect_message 'stage 2 failed with exit code 1'
expect_reason 2 'stage 2 exited with 1'; expect_reason 3 'stage 2 exited with 1'
expect_streams 2

# The first version's stream was left, and is judged by the lines that that version has when it runs.
listing 'ok 1' cat; run 0; expect_ran ''
listing '' cat; run 1; expect_ran '2 3'

scenario "taking off a code that the stage didn't exit with costs nothing"
pipeline "$(logged 1 'echo a')" 'ok 1' "$(logged 2 'cat; exit 2')" 'ok 1 2' 'stage cat'
run 0; expect_ran '1 2'
pipeline "$(logged 1 'echo a')" "$(logged 2 'cat; exit 2')" 'ok 2' 'stage cat'
run 0; expect_ran ''; expect_output a

scenario "another code, another stage's code and a signal are still failures"
pipeline 'stage echo hi; exit 3' 'ok 1 2' 'stage cat' 'ok 3'
run 3 --quiet; expect_output hi; expect_message 'stage 1 failed with exit code 3'
pipeline 'stage echo hi; kill -9 $$' 'ok 9' 'stage cat'
run 137 --quiet; expect_output hi; expect_message 'signal 9'
expect_streams 0

scenario "a listed code doesn't make part of a stream a result"
pipeline "stage trap '' PIPE; seq 1000000 2> /dev/null; exit 1" 'ok 1' 'stage head -n 1' 'stage cat'
run 0; expect_output 1; expect_message 'stage 2 stopped reading early'
expect_streams 0
run 0 --finish
expect_streams 2

scenario "the line doesn't cover a probe, before the stage or after it"
pipeline 'stage echo hi' 'ok 1' 'probe exit 1' 'stage cat'
run 2 --quiet; expect_output ''; expect_message probe
pipeline 'stage echo hi; touch done; exit 1' 'ok 1' 'probe test ! -e done' 'stage cat'
run 0; expect_output hi; expect_message 'now fails'
expect_streams 0

scenario "a bad line is refused"
pipeline 'stage echo hi' 'ok 0'
run 0; expect_output hi
for line in 'ok 1 126' 'ok -1' 'ok 1,2' 'ok'; do
  pipeline 'stage echo hi' "$line"
  run 2; expect_output ''; expect_message 'line 2'
done
pipeline 'ok 1' 'stage echo hi'
run 2; expect_output ''; expect_message 'line 1'
