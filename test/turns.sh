#!/bin/sh
# Runs that share a store, and so take turns.
set -eu
. "$(dirname "$0")/helpers.sh"

scenario "several runs at once"
pipeline "$(logged 1 'sleep 0.3; seq 100000')" 'stage wc -l'
for i in 1 2 3 4; do "$PROGRAM" p > "out$i" 2> "err$i" & done
wait
cat out? | xargs > out
expect_ran 1; expect_output '100000 100000 100000 100000'

scenario "an input that's edited while a run waits for its turn"
echo a > data; mkfifo go
pipeline 'stage cat data' 'input data' 'stage cat; [ -e held ] || { touch held; cat go; }'
"$PROGRAM" p > first 2>&1 &
eventually has_streams 1
eventually test -e held
"$PROGRAM" p > out 2> err &
eventually grep -qs 'waiting for another run' err
echo b > data; : > go
wait
expect_output b

scenario "a run that another started still takes turns with an unrelated one"
mkfifo go
pipeline "$(logged 1 'touch started; cat go; echo a')" 'stage cat'
"$PROGRAM" p > first 2>&1 &
eventually test -e started
# The shell in between has the store open, but hasn't locked it.
echo 'stage exec 7< .repipe/p; "$PROGRAM" p; true' > outer
"$PROGRAM" outer > out 2> err &
eventually grep -qs 'waiting for another run' err
: > go
wait
expect_ran 1; expect_output a

scenario "runs that wait for each other keep taking turns, and a store for each is the cure"
mkdir a b
printf 'stage touch started; seq 100000\nstage cat\n' > a/p
printf 'stage echo hi\nstage cat\n' > b/p
"$PROGRAM" a/p -q 2> /dev/null | {
  eventually test -e started
  "$PROGRAM" b/p -q > out 2> err &
  eventually grep -qs 'waiting for another run' err
  "$PROGRAM" b/p -q --store own > cured
  cat > /dev/null
  wait
}
expect_output hi
[ "$(cat cured)" = hi ] && ! grep -q 'without saving' err || fail "a run did without its turn"
