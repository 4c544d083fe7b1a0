#!/bin/sh
# What repipe says before and after a run.
set -eu
. "$(dirname "$0")/helpers.sh"

# Compares a file with standard input, leaving out sizes and times, which vary, and the padding.
expect_lines() {
  sed -E 's/[0-9.]+ (B|KiB)/SIZE/g; s/[0-9.]+s\)/TIME)/; s/  +/ | /g' "$1" > actual
  diff - actual || fail "the messages differ"
}

counting() {
  pipeline 'stage cat words' 'input words' 'stage grep "$WORD"' 'env WORD' "stage $1" 'stage wc -l'
}

scenario "a dry run changes nothing"
echo a > words
export WORD=a
counting sort
run 0 --dry-run
expect_lines out <<'END'
stage 1 | run | its output isn't saved | cat words
stage 2 | run | its output isn't saved | grep "$WORD"
stage 3 | run | its output isn't saved | sort
stage 4 | run | the last stage always runs | wc -l
END
[ ! -e .repipe ] || fail "the store was made"
run 0 --quiet
expect_silence
run 0 -n --allowance 0
grep -q 'no room' out || fail "a stream would be used"
expect_streams 3

counting uniq
run 0
expect_lines err <<'END'
repipe: stage 1 | skip | saved (SIZE, saves TIME) | cat words
repipe: stage 2 | skip | saved (SIZE, saves TIME) | grep "$WORD"
repipe: stage 3 | run | its command has changed | uniq
repipe: stage 4 | run | the last stage always runs | wc -l
repipe: stage 3's output is saved (SIZE, saves TIME)
repipe: the store holds SIZE of 1.0 GiB
END

WORD=b
run 1
expect_lines err <<'END'
repipe: stage 1 | skip | saved (SIZE, saves TIME) | cat words
repipe: stage 2 | run | $WORD has changed | grep "$WORD"
repipe: stage 3 | run | stage 2 has changed | uniq
repipe: stage 4 | run | the last stage always runs | wc -l
repipe: stage 2's output isn't kept: the stage failed
repipe: stage 3's output isn't kept: stage 2 failed
repipe: the store holds SIZE of 1.0 GiB
repipe: stage 2 failed with exit code 1
END

echo b > words
run 0; expect_message 'words has changed'
sed -i 's/^input words/input words p/' p
run 0; expect_message 'it declares other inputs'
truncate -s -1 .repipe/p/*
run 0; expect_message 'the file is damaged'

scenario "a dry run names the file that has changed, and lines up its columns"
pipeline 'stage cat f' 'input f' 'stage rev' 'stage cat'
echo old > f; run 0; expect_output dlo
echo new > f; run 0 -n
diff - out <<'END' || fail "the plan differs"
stage 1  run  f has changed               cat f
stage 2  run  stage 1 has changed         rev
stage 3  run  the last stage always runs  cat
END

scenario "a reader that leaves"
pipeline 'stage yes' 'stage head -n 1'
run 0; expect_message "stage 1's output isn't kept: stage 2 stopped reading early"

scenario "a store of the user's choice"
pipeline "$(logged 1 'echo a')" 'stage cat'
run 0 --store elsewhere/deep; expect_ran 1
run 0 --store elsewhere/deep; expect_ran ''
[ ! -e .repipe ] && [ "$(stat -c %a elsewhere/deep)" = 700 ] || fail "the store isn't private"
run 2 --allowance lots; expect_message 'has to be a size'

scenario "output that can't be written"
pipeline 'stage echo hi' 'stage cat'
for command in 'p --dry-run > /dev/full' 'p --dry-run >&-' 'p --dry-run 1< p' '--help > /dev/full'; do
  code=0
  eval "\"\$PROGRAM\" $command" 2> err || code=$?
  [ "$code" = 2 ] || fail "$command: expected exit code 2, but got $code"
  expect_message 'repipe: standard output'
done

scenario "a dry run whose reader has left ends quietly, as any command does"
pipeline 'stage echo hi' 'stage cat'
{ eventually test -e gone; "$PROGRAM" p --dry-run 2> err || echo $? > out; } | { exec <&-; touch gone; }
expect_output 141
expect_silence
