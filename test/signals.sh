#!/bin/sh
# Runs that are interrupted or killed.
set -eu
. "$(dirname "$0")/helpers.sh"

ulimit -c 0

# Starts p as a terminal would, in a process group of its own that doesn't ignore Ctrl-C.
start() {
  env --default-signal=INT,QUIT setsid "$PROGRAM" p "$@" > out 2> err &
  pid=$!
}

expect_end() {
  code=0
  wait "$pid" 2> /dev/null || code=$?
  [ "$code" = "$1" ] || fail "expected exit code $1, but got $code"
}

has_ended() { ! grep -qs '^State:.[^Z]' "/proc/$1/status"; }

# The second stage stops halfway through its output, unless the file go exists.
stalling() {
  pipeline "$(logged 1 'seq 1000')" \
    "$(logged 2 "$1 cat; [ -e go ] || { touch stalled; read _ < never; }; echo end")" 'stage tail -n 1'
  mkfifo never
}

for case in INT:130 TERM:143 HUP:129 QUIT:131 KILL:137; do
  scenario "SIG${case%:*} keeps the streams that were finished, and only those"
  stalling ''
  start
  eventually test -e stalled
  eventually has_streams 1
  kill "-${case%:*}" "$pid"
  expect_end "${case#*:}"
  expect_ran '1 2'
  [ "$case" = KILL:137 ] || [ "$(ls .repipe/p | wc -l)" = 1 ] || fail "a partial copy was left"
  touch go
  run 0; expect_ran 2; expect_output end
  [ "$(ls .repipe/p | wc -l)" = 2 ] || fail "a partial copy was left"
done

for _ in $(seq 20); do
  scenario "a stage that exits with 0 at Ctrl-C hasn't finished"
  stalling 'trap "exit 0" INT;'
  start
  eventually test -e stalled
  eventually has_streams 1
  kill -INT "-$pid"
  expect_end 130
  expect_streams 1
done

scenario "a stage can clean up after Ctrl-C"
stalling 'trap "sleep 0.3; touch cleaned; exit 1" INT;'
start
eventually test -e stalled
kill -INT "-$pid"
expect_end 130
[ -e cleaned ] || fail "the stage didn't clean up"

scenario "SIGTERM stops what the stages started, and no stage sees its input end"
pipeline 'stage echo part; (trap "" TERM; exec sleep 60) & echo $! > sleeper; wait' \
  'stage trap "" TERM; touch ready; cat; touch saw_end'
start
eventually test -s sleeper -a -e ready
kill -TERM "$pid"
expect_end 143
has_ended "$(cat sleeper)" || fail "a process was left running"
[ ! -e saw_end ] || fail "a stage took part of its input for all of it"

scenario "SIGTERM stops a process whose shell has gone, before it sees its input end"
pipeline 'stage echo part; exec sleep 60' \
  'stage exec 3<&0; { cat <&3; touch saw_end; } & echo $! > reader; echo $$ > shell'
start
eventually test -s shell
eventually has_ended "$(cat shell)"
kill -TERM "$pid"
expect_end 143
eventually has_ended "$(cat reader)"
[ ! -e saw_end ] || fail "a stage took part of its input for all of it"

for starter in 'sh work & wait' 'sh work &' '(sh work &); exec sleep 60' 'setsid sh work &'; do
  for case in TERM:143 HUP:129 INT:130 group:130; do
    scenario "an interrupted run stops all that its stages started, and nothing else ($starter, ${case%:*})"
    echo 'sleep 0.1; echo $$ > worker; exec sleep 60' > work
    pipeline "stage $starter" 'stage cat'
    env --default-signal=INT setsid sh -c 'sleep 60 & echo $! > other; exec "$PROGRAM" p' > out 2> err &
    pid=$!
    eventually test -s worker
    if [ "${case%:*}" = group ]; then kill -INT "-$pid"; else kill "-${case%:*}" "$pid"; fi
    expect_end "${case#*:}"
    has_ended "$(cat worker)" || { kill "$(cat worker)"; fail "a process was left running"; }
    ! has_ended "$(cat other)" || fail "the caller's process was stopped"
    kill "$(cat other)"
  done
done

scenario "an interrupted run leaves alone a process that its caller started"
pipeline 'stage touch ready; exec sleep 60' 'stage cat'
sh -c 'sleep 60 & echo $! > other; exec "$PROGRAM" p' > out 2> err &
pid=$!
eventually test -e ready
kill -TERM "$pid"
expect_end 143
! has_ended "$(cat other)" || fail "it was stopped"
kill "$(cat other)"

scenario "a stage's orphans don't linger as zombies, and one may outlive a run that finishes"
echo 'for _ in $(seq 50); do (true & echo $! >> orphans); done' > work
pipeline 'stage sh work; for p in $(cat orphans); do while [ -e /proc/$p ]; do sleep 0.05; done; done' \
  'stage cat; sleep 60 > /dev/null & echo $! > daemon; exit 3'
run 3
! has_ended "$(cat daemon)" || fail "it was stopped"
kill "$(cat daemon)"

for options in '--redo 1' --dry-run; do
  for case in INT:130 TERM:143 HUP:129 QUIT:131; do
    scenario "SIG${case%:*} stops a probe and what the probes started, and no stage runs ($options)"
    pipeline 'stage echo a' 'stage cat'
    run 0
    pipeline "$(logged 1 'echo a')" 'probe setsid sleep 60 > /dev/null & echo $! > daemon' \
      'probe trap "touch cleaned; exit 0" INT TERM; sleep 60 & echo $! > sleeper; wait' 'stage cat'
    start $options
    eventually test -s sleeper
    if [ "$case" = INT:130 ]; then kill -INT "-$pid"; else kill "-${case%:*}" "$pid"; fi
    expect_end "${case#*:}"; expect_ran ''
    has_ended "$(cat daemon)" && has_ended "$(cat sleeper)" || fail "a process was left running"
    [ -e cleaned ] || fail "the probe didn't clean up"
    expect_streams 1
  done
done

scenario "a probe that never stops printing can be stopped"
pipeline 'stage echo a' 'probe touch ready; yes' 'stage cat'
start
eventually test -e ready
kill -TERM "$pid"
expect_end 143

scenario "a signal during the stages stops what a probe started too"
pipeline 'stage touch ready; exec sleep 60' 'probe sleep 60 > /dev/null & echo $! > daemon' 'stage cat'
start
eventually test -e ready
kill -TERM "$pid"
expect_end 143
has_ended "$(cat daemon)" || fail "a process was left running"

for case in INT:130 TERM:143 KILL:137; do
  scenario "SIG${case%:*} stops a probe that's running again, and its stage's stream isn't kept"
  mkfifo never
  pipeline 'stage echo a' 'stage cat; touch again' \
    'probe trap "exit 0" INT TERM; if [ -e again ]; then echo $$ > probe; read _ < never; fi' 'stage cat'
  start
  eventually test -s probe
  eventually has_streams 1
  if [ "$case" = INT:130 ]; then kill -INT "-$pid"; else kill "-${case%:*}" "$pid"; fi
  expect_end "${case#*:}"
  eventually has_ended "$(cat probe)"
  expect_streams 1
done
