#!/bin/sh
# --redo, which runs the stages again from one on.
set -eu
. "$(dirname "$0")/helpers.sh"

scenario "the stages run from the latest stream before that one, and are saved as usual"
pipeline "$(logged 1 'cat a')" "$(logged 2 'cat - b')" "$(logged 3 xargs)"
echo a1 > a; echo b1 > b
run 0; expect_ran '1 2 3'; expect_output 'a1 b1'
echo a2 > a; echo b2 > b
run 0 --redo 2; expect_ran '2 3'; expect_output 'a1 b2'; expect_reason 2 --redo
echo b3 > b
before=$(list_store)
run 0 --redo 1 --dry-run; expect_ran ''
[ "$(grep -c '^stage .  run  --redo 1' out)" = 3 ] || fail "the dry run said: $(cat out)"
[ "$(list_store)" = "$before" ] || fail "the dry run changed the store"
run 0; expect_ran 3; expect_output 'a1 b2'
run 0 --redo 3; expect_ran 3; expect_output 'a1 b2'; expect_reason 3 --redo

scenario "a number that isn't a stage's is refused, and nothing changes"
pipeline "$(logged 1 'echo hi')" "$(logged 2 cat)"
for number in 3 0 -1 1.5 x '' 99999999999999999999; do
  run 2 --redo "$number"; expect_ran ''; expect_message --redo
  run 2 --redo "$number" --dry-run; expect_output ''
done
[ ! -e .repipe ] || fail "the store was made"
run 0 --redo 2; expect_output hi

for ending in 'exit 1:1' 'kill -KILL $PPID:137'; do
  scenario "no version's stream comes back, however the run ends (${ending%:*})"
  first="stage test -e db || ${ending%:*}; cat db"
  echo old > db
  pipeline "$first" 'stage tr a-z A-Z' 'stage cat'
  run 0; expect_output OLD
  pipeline "$first" 'stage cat' 'stage cat'
  rm db
  run "${ending#*:}" --redo 1 2> /dev/null
  echo new > db
  pipeline "$first" 'stage tr a-z A-Z' 'stage cat'
  run 0; expect_output NEW
done

scenario "the streams are gone before any stage starts, even those of a longer version"
pipeline 'stage echo a' 'stage cat' 'stage cat' 'stage cat'
run 0
pipeline 'stage echo a' 'stage ls .repipe/p | wc -l'
run 0 --redo 2; expect_output 1

scenario "a stream that can't be removed is reported, and the run goes on"
pipeline "$(logged 1 'echo a')" 'stage cat'
run 0; expect_ran 1
mkdir -p ".repipe/p/$(printf %064d 0).repipe.part/stuck"
run 0 --redo 1 --quiet; expect_ran 1
! grep -q -- --redo err || fail "a leftover was taken for a stream"
mkdir -p ".repipe/p/$(printf %064d 0).repipe.stream/stuck"
run 0 --redo 1 --quiet; expect_ran 1; expect_output a; expect_message "--redo couldn't remove"

scenario "so is a store that can't be had"
pipeline 'stage echo a' 'stage cat'
touch .repipe
run 0 --redo 1 --quiet; expect_output a; expect_message "--redo couldn't remove"
