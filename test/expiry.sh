#!/bin/sh
# Stages whose output expires.
set -eu
. "$(dirname "$0")/helpers.sh"

scenario "a stream that's made from a saved copy carries that copy's age"
echo old > db
pipeline 'stage cat db' 'expires 4s' 'stage cat' 'stage cat'
run 0; expect_output old
echo new > db
sleep 2
pipeline 'stage cat db' 'expires 4s' 'stage tr a-z A-Z' 'stage cat'
run 0; expect_output OLD
sleep 2.5
run 0; expect_output NEW; expect_reason 1 expired; expect_reason 2 expired
expect_streams 2

scenario "the age counts from the stage's start, and is only judged when the plan is made"
pipeline "$(logged 1 'echo a')" "$(logged 2 'cat; sleep 1.1')" 'expires 1s' 'stage cat'
run 0; expect_ran '1 2'; expect_streams 2
run 0; expect_ran 2; expect_reason 2 expired

scenario "the present line judges the streams that are already saved"
reading() { pipeline 'stage cat db' "$1" 'stage cat'; }
echo old > db
reading ''; run 0; expect_output old
echo new > db
reading 'expires 1d'; run 0; expect_output old
reading 'expires 0s'; run 0; expect_output new; expect_reason 1 expired
echo newer > db
reading 'expires 1d'; run 0; expect_output newer

scenario "a dry run leaves an expired stream, and a run removes it before any stage starts"
pipeline 'stage echo a' 'stage cat' 'stage cat'
run 0
pipeline 'stage echo a' 'stage cat' 'expires 0s' 'stage ls .repipe/p | wc -l'
run 0 --dry-run
grep -q '^stage 2  run .*expired' out || fail "the dry run said: $(cat out)"
expect_streams 2
run 0; expect_output 1

scenario "what expires at once isn't copied, so it takes no room from an earlier stream"
slow='cat > /dev/null; sleep 0.3; head -c 700K /dev/zero'
pipeline 'allowance 1M' "$(logged 1 'head -c 800K /dev/zero')" "stage $slow" 'expires 0m' 'stage cat' \
  'stage wc -c'
run 0; expect_ran 1; expect_reason 2 expired; expect_message "stage 3's output isn't kept"
run 0; expect_ran ''; expect_output 716800
[ "$(ls .repipe/p | wc -l)" = 1 ] || fail "the store holds: $(ls .repipe/p)"

scenario "a stream from before ages were noted serves, unless an expires applies to it"
pipeline "$(logged 1 'echo a')" 'stage cat'
run 0; expect_ran 1
file=$(echo .repipe/p/*.stream)
{ head -c -49 "$file"; tail -c 32 "$file"; } > older; mv older "$file"
pipeline "$(logged 1 'echo a')" "$(logged 2 cat)" 'expires 1d' 'stage cat'
run 0; expect_ran 2
run 0; expect_ran ''; expect_output a
rm "$file"
pipeline "$(logged 1 'echo a')" 'expires 1d' "$(logged 2 cat)" 'stage cat'
run 0; expect_ran '1 2'; expect_reason 1 expired
run 0; expect_ran ''

scenario "a bad line is refused"
pipeline 'stage echo hi' 'expires 5' 'stage cat'
run 2; expect_output ''; expect_message 'line 2'
pipeline 'stage echo hi' 'expires 1h' 'expires 2h' 'stage cat'
run 2; expect_output ''; expect_message 'line 3'
