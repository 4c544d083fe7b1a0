#!/bin/sh
# Stages that depend on what a command prints.
set -eu
. "$(dirname "$0")/helpers.sh"

scenario "a probe's output is an input, and the last stage's probes never run"
pipeline 'stage cat db' 'probe cat version' 'stage cat' 'probe touch probed; exit 1'
echo old > db; echo secret1 > version
run 0; expect_output old
echo new > db
run 0; expect_output old
echo secret2 > version
run 0; expect_output new; expect_reason 1 probe
[ ! -e probed ] || fail "the last stage's probe ran"
! grep -rq secret .repipe || fail "a probe's output was saved"

scenario "so is its command, but not its place among the others"
probing() { pipeline "$(logged 1 'echo a')" "$(logged 2 cat)" "$@" 'stage cat'; }
probing; run 0; expect_ran '1 2'
probing 'probe echo 1'; run 0; expect_ran 2; expect_reason 2 probe
probing 'probe echo  1'; run 0; expect_ran 2; expect_reason 2 probe
probing 'probe echo 1' 'probe echo 2'; run 0; expect_ran 2; expect_reason 2 probe
probing 'probe echo 2' 'probe echo 1' 'probe echo 2'; run 0; expect_ran ''
probing 'probe echo 2'; run 0; expect_ran 2; expect_reason 2 probe

scenario "all of its output counts, even after its shell has gone"
pipeline "$(logged 1 'echo a')" 'probe { sleep 0.1; head -c 20M /dev/zero; cat version; } &' 'stage cat'
echo 1 > version; run 0; expect_ran 1
run 0; expect_ran ''
echo 2 > version; run 0; expect_ran 1

scenario "probes go first, one at a time in the file's order, and a dry run has them too"
pipeline 'stage echo stage >> log' 'probe sleep 0.2; echo z >> log; echo aside >&2; echo unseen' \
  'probe cat >> log; echo a >> log' 'stage cat' 'probe echo m >> log' 'stage cat'
echo typed | run 0 --dry-run; expect_message aside
[ "$(xargs < log)" = 'z a m' ] && [ ! -e .repipe ] || fail "the dry run did: $(cat log)"
[ "$(grep -c '^stage' out)" = "$(wc -l < out)" ] || fail "a probe's output was printed"
rm log
echo typed | run 0 --quiet; expect_output ''; expect_message aside
[ "$(head -n 4 log | xargs)" = 'z a m stage' ] || fail "the run did: $(cat log)"

for failure in 'exit 3' 'kill -KILL $$' 'no_such_command "a b"'; do
  scenario "if a probe fails, no stage runs and no stream is removed ($failure)"
  pipeline "$(logged 1 'cat db')" 'stage cat'
  echo old > db; run 0; expect_ran 1
  echo new > db
  before=$(list_store)
  pipeline "$(logged 1 'cat db')" 'expires 0s' "$(logged 2 cat)" "probe $failure" 'probe touch next' 'stage cat'
  for options in --quiet '--redo 1' '--allowance 0' --dry-run; do
    run 2 $options; expect_ran ''; expect_output ''; expect_message "stage 2's probe \`$failure\`"
  done
  [ "$(list_store)" = "$before" ] && [ ! -e next ] || fail "the run went on"
  pipeline "$(logged 1 'cat db')" 'stage cat'
  run 0; expect_output old
done

scenario "a probe that's too long to start is named too"
pipeline "$(logged 1 'echo a')" "probe : huge $(seq -s ' ' 1000000)" 'stage cat'
run 2; expect_ran ''; expect_message ': huge 1 2 3'

scenario "a stage's probes run again if it ran and succeeded"
pipeline 'stage echo a' 'probe echo 1 >> ran' 'stage cat; exit $CODE' 'probe echo 2 >> ran' 'stage cat'
export CODE=1
run 1; expect_ran '1 1 2'
CODE=0
run 0; expect_ran '1 2 2'
run 0; expect_ran '1 2'

for change in 'echo 2 > version' 'rm version' 'touch broken'; do
  for at in 1 2; do
    scenario "nothing is saved from a stage whose probe has changed meanwhile ($change, stage $at)"
    if [ "$at" = 1 ]; then pipeline; else pipeline 'stage echo a'; fi
    printf '%s\n' "stage cat - db; sh change" 'probe true' 'probe sleep 0.1; cat version && test ! -e broken' \
      'stage cat' 'probe true' 'stage tail -n 1' >> p
    echo old > db; echo 1 > version; echo "$change" > change
    run 0; expect_output old; expect_message "stage $((at + 1))'s output isn't kept: the probe"
    expect_streams $((at - 1))
    echo new > db; echo 1 > version; : > change; rm -f broken
    run 0; expect_output new
    echo newer > db
    run 0; expect_output new
  done
done

# The later stages can't end until the probe has begun, and it can't end until they have.
scenario "the streams flow while a probe runs again, and nothing is saved until it has answered"
mkfifo begun ended
pipeline 'stage echo a; touch again' \
  'probe if [ -e again ]; then : > begun; cat ended; sleep 0.2; ls .repipe/p > seen; fi; seq 100000' \
  'stage cat - begun; head -c 5M /dev/zero' 'stage wc -c; : > ended'
run 0; expect_output 5242882
! grep -q stream seen || fail "the store held: $(cat seen)"
expect_streams 2

scenario "a run without its store has no use for probes"
pipeline 'stage echo hi' 'probe touch probed; exit 1' 'stage cat'
touch .repipe
run 0; expect_output hi
run 0 --dry-run
run 2 --store .repipe/p
[ ! -e probed ] || fail "the probe ran"
