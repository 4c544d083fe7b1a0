#!/bin/sh
# Which stages a rerun skips, after an edit, a failure or a reader that left.
set -eu
. "$(dirname "$0")/helpers.sh"

words() {
  pipeline "$(logged 1 'cat words')" 'input words' "$(logged 2 "$1")" "$(logged 3 'uniq -c')" \
    "$(logged 4 "$2")"
}

scenario "edits"
printf 'b\na\nb\n' > words
words sort 'awk "{ print \$2 \$1 }" | xargs'
run 0; expect_ran '1 2 3 4'; expect_output 'a1 b2'
run 0; expect_ran '4'; expect_output 'a1 b2'
words sort 'wc -l'
run 0; expect_ran '4'; expect_output 2
words cat 'wc -l'
run 0; expect_ran '2 3 4'; expect_output 3
words sort 'wc -l'
run 0; expect_ran '4'; expect_output 2

touch words
run 0; expect_ran '4'
touch -r words stamp
printf 'b\na\nc\n' > words
touch -r stamp words
run 0; expect_ran '1 2 3 4'; expect_output 3

scenario "the same pipeline in another folder"
pipeline 'stage basename "$PWD"' 'stage cat'
run 0
mkdir other
(cd other; "$PROGRAM" ../p > ../out 2> ../err)
expect_output other

scenario "a failure, which only the stages before it outlast"
pipeline "$(logged 1 'echo a')" "$(logged 2 'cat; test -e fixed || exit 7')" "$(logged 3 'tr a b')" \
  'stage cat'
run 7 --quiet; expect_ran '1 2 3'; expect_output b; expect_message 'stage 2 failed with exit code 7'
touch fixed
run 0; expect_ran '2 3'; expect_output b

scenario "a failure early in a | is only seen if the commands are stages of their own"
seq 100000 | gzip | head -c 1000 > torn.gz
pipeline "$(logged 1 'gzip -dc torn.gz | sort')" 'input torn.gz' 'stage wc -l'
run 0; expect_ran 1
run 0; expect_ran ''
rm -r .repipe
pipeline 'stage gzip -dc torn.gz' 'input torn.gz' 'stage sort' 'stage wc -l'
run 1
expect_streams 0

scenario "a stage that fails after its output has ended"
pipeline "$(logged 1 'echo a; exec >&-; sleep 0.5; exit 1')" "$(logged 2 cat)" 'stage cat'
run 1; expect_ran '1 2'
expect_streams 0

scenario "a stream that's cut short, whether or not its stage minds"
for writer in 'seq 1000000' 'seq 1000000; true' 'trap "" PIPE; seq 1000000 2> /dev/null; true'; do
  pipeline "stage $writer" 'stage head -n 1' 'stage cat'
  run 0; expect_output 1
  [ -z "$(ls .repipe/p)" ] || fail "something was saved"
  pipeline "stage $writer" 'stage wc -l'
  run 0; expect_output 1000000
  rm -r .repipe/p
done

scenario "a reader that leaves a saved stream doesn't spoil it"
pipeline "$(logged 1 'seq 1000000')" 'stage wc -l'
run 0; expect_ran 1
pipeline "$(logged 1 'seq 1000000')" 'stage head -n 1'
run 0; expect_ran ''; expect_output 1
pipeline "$(logged 1 'seq 1000000')" 'stage test -p /dev/stdin && tail -n 1'
run 0; expect_ran ''; expect_output 1000000
