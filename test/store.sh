#!/bin/sh
# Runs that can't have their store.
set -eu
. "$(dirname "$0")/helpers.sh"

scenario "a default store that can't be made"
pipeline 'stage echo hi' 'stage cat'
echo 'not a folder' > .repipe
run 0 --quiet; expect_output hi; expect_message 'repipe: running without saving: '

scenario "a working folder in which nothing can be made"
pipeline 'stage echo hi' 'stage cat'
(here=$PWD; cd /proc; "$PROGRAM" "$here/p" > "$here/out" 2> "$here/err") || fail "it didn't run"
expect_output hi; expect_message 'repipe: running without saving: '

list_all() { find . ! -name out ! -name err ! -name ran ! -name . -printf '%p %s %C@\n' | sort; }

expect_just_the_warning() {
  [ "$(wc -l < err)" = 1 ] && grep -q '^repipe: running without saving: .*\.repipe/p' err \
    || fail "expected one line, with the reason"
}

# The first stage declares the folder that holds the store.
for obstacle in 'touch .repipe' 'mkfifo .repipe' 'ln -s .repipe .repipe' 'ln -s nowhere .repipe' \
  'mkdir .repipe; touch .repipe/p' 'mkdir .repipe; mkfifo .repipe/p' 'mkdir .repipe; ln -s p .repipe/p'; do
  scenario "whatever is in the default store's place, the pipeline runs as usual ($obstacle)"
  pipeline "$(logged 1 'seq 3')" 'input .' "$(logged 2 'cat; exit ${CODE-0}')" "$(logged 3 xargs)"
  eval "$obstacle"
  before=$(list_all)
  for options in '' --quiet --finish '--allowance 0'; do
    run 0 $options; expect_ran '1 2 3'; expect_output '1 2 3'; expect_just_the_warning
  done

  (export CODE=3; run 3); expect_ran '1 2 3'; expect_message 'stage 2 failed with exit code 3'
  run 0 --dry-run; expect_ran ''
  [ "$(grep -c '^stage .  run ' out)" = 3 ] || fail "the dry run said: $(cat out)"
  [ "$(list_all)" = "$before" ] || fail "a file was changed"

  run 2 --store .repipe/p; expect_ran ''; expect_message .repipe/p
  ! grep -q 'without saving' err || fail "it did without the store that was asked for"
  sed -i 's/^input \./input absent/' p
  run 2; expect_ran ''; expect_message absent
done

scenario "a pipeline that runs another of the same name"
mkdir sub; printf 'stage echo hi\nstage cat\n' > sub/p
pipeline 'stage timeout 20 "$PROGRAM" sub/p' 'stage cat'
run 0; expect_output hi; expect_message 'repipe: running without saving: '

scenario "a pipeline that runs another with the same --store"
printf '%s\n' "$(logged inner 'echo hi')" 'stage cat' > q
pipeline 'stage timeout 20 "$PROGRAM" q --store held' 'stage cat'
run 2 --store held; expect_output ''; expect_ran ''; expect_message 'held by a run'
