#!/bin/sh
# Runs that can't have their store, or that share it with the user's files.
set -eu
. "$(dirname "$0")/helpers.sh"

scenario "a default store that can't be made"
pipeline 'stage echo hi' 'stage cat'
echo 'not a folder' > .repipe
run 0 --quiet; expect_output hi; expect_message 'repipe: running without saving: '

scenario "a working folder in which nothing can be made"
pipeline 'stage echo hi' 'stage cat'
(here=$PWD; cd /proc; "$PROGRAM" "$here/p" > "$here/out" 2> "$here/err") || fail "it didn't run"
expect_output hi; expect_message 'repipe: running without saving: '

list_all() { find . ! -name out ! -name err ! -name ran ! -name . -printf '%p %s %C@\n' | sort; }

expect_just_the_warning() {
  [ "$(wc -l < err)" = 1 ] && grep -q '^repipe: running without saving: .*\.repipe/p' err \
    || fail "expected one line, with the reason"
}

# The first stage declares the folder that holds the store.
for obstacle in 'touch .repipe' 'mkfifo .repipe' 'ln -s .repipe .repipe' 'ln -s nowhere .repipe' \
  'mkdir .repipe; touch .repipe/p' 'mkdir .repipe; mkfifo .repipe/p' 'mkdir .repipe; ln -s p .repipe/p'; do
  scenario "whatever is in the default store's place, the pipeline runs as usual ($obstacle)"
  pipeline "$(logged 1 'seq 3')" 'input .' "$(logged 2 'cat; exit ${CODE-0}')" "$(logged 3 xargs)"
  eval "$obstacle"
  before=$(list_all)
  for options in '' --quiet --finish '--allowance 0'; do
    run 0 $options; expect_ran '1 2 3'; expect_output '1 2 3'; expect_just_the_warning
  done

  (export CODE=3; run 3); expect_ran '1 2 3'; expect_message 'stage 2 failed with exit code 3'
  run 0 --dry-run; expect_ran ''
  [ "$(grep -c '^stage .  run ' out)" = 3 ] || fail "the dry run said: $(cat out)"
  [ "$(list_all)" = "$before" ] || fail "a file was changed"

  run 2 --store .repipe/p; expect_ran ''; expect_message .repipe/p
  ! grep -q 'without saving' err || fail "it did without the store that was asked for"
  sed -i 's/^input \./input absent/' p
  run 2; expect_ran ''; expect_message absent
done

scenario "a pipeline that runs another of the same name"
mkdir sub; printf 'stage echo hi\nstage cat\n' > sub/p
pipeline 'stage timeout 20 "$PROGRAM" sub/p' 'stage cat'
run 0; expect_output hi; expect_message 'repipe: running without saving: '

scenario "a pipeline that runs another with the same --store"
printf '%s\n' "$(logged inner 'echo hi')" 'stage cat' > q
pipeline 'stage timeout 20 "$PROGRAM" q --store held' 'stage cat'
run 2 --store held; expect_output ''; expect_ran ''; expect_message 'held by a run'

# Each of these runs the script named inner. In the last two, the processes in between have gone.
for starter in 'sh inner' 'sh -c "sh inner; true"; true' 'env -i PATH="$PATH" /bin/sh inner' \
  '"$PROGRAM" middle -q' '"$PROGRAM" middle -q --store .repipe/p || "$PROGRAM" same/p -q' \
  '(sh inner &)' 'setsid -f sh inner'; do
  scenario "a run never waits for one that it was started from, or uses its store ($starter)"
  mkdir sub same; ln -s .repipe/p alias
  printf '%s\n' "$(logged inner 'echo hi')" 'stage cat' > sub/p
  printf 'stage sh inner\nstage cat\n' | tee middle > same/p
  cat > inner <<END
timeout 20 '$PROGRAM' sub/p --store alias 2> refusal; echo \$?
ls -i .repipe/p > before
timeout 20 '$PROGRAM' sub/p --allowance 0 2> warning; echo \$?
ls -i .repipe/p | cmp - before
END
  pipeline 'stage echo saved' 'stage cat'
  run 0
  pipeline 'stage echo saved' "stage cat; $starter" 'stage xargs'
  run 0; expect_output 'saved 2 hi 0'; expect_ran inner
  grep -q 'held by a run' refusal || fail "the refusal was: $(cat refusal)"
  mv warning err; expect_just_the_warning
done

scenario "files of the user's that are named by a hash are left alone"
mkdir -m 700 cache
part=cache/$(echo x | sha256sum | cut -c 1-64).part stream=cache/$(echo y | sha256sum | cut -c 1-64).stream
echo mine > "$part"; echo 'mine too' > "$stream"
pipeline "$(logged 1 'echo hi')" 'stage cat'
run 0 --store cache; expect_ran 1
run 0 --store cache; expect_ran ''; expect_output hi
run 0 --store cache --redo 1; expect_ran 1
run 0 --store cache --allowance 0; expect_ran 1
[ "$(cat "$part" "$stream" | xargs)" = 'mine mine too' ] || fail "a file of the user's was changed"
[ "$(ls cache | grep -c 'stream$')" = 1 ] || fail "the store holds: $(ls cache)"

scenario "so are a folder, a pipe and a link with such names"
mkdir -p -m 700 .repipe/p
(cd .repipe/p; mkdir "$(printf %064d 1).stream"; mkfifo "$(printf %064d 2).stream"
  ln -s ../../p "$(printf %064d 3).stream")
pipeline "$(logged 1 'echo hi')" 'stage cat'
run 0 --redo 1 --quiet; expect_ran 1
expect_silence; expect_streams 4

scenario "a stream with an older name serves, and isn't an input when it goes"
mkdir -m 700 data; echo a > data/file
pipeline "$(logged 1 'cat data/file')" 'input data' 'stage cat'
run 0 --store data; expect_ran 1
older=$(echo data/*.stream | sed 's/\.repipe//')
mv data/*.stream "$older"
run 0 --store data; expect_ran ''; expect_output a
run 0 --store data --redo 1; expect_ran 1
[ ! -e "$older" ] || fail "the older stream was left"
run 0 --store data; expect_ran ''

scenario "--redo leaves just the new stream in place of one with an older name"
pipeline 'stage cat db' 'stage cat'
echo old > db; run 0; expect_output old
stream=$(echo .repipe/p/*.stream)
mv "$stream" "${stream%.repipe.stream}.stream"
echo new > db; run 0; expect_output old
run 0 --redo 1; expect_output new
[ "$(echo .repipe/p/*)" = "$stream" ] || fail "the store holds: $(ls .repipe/p)"
