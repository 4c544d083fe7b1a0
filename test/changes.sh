#!/bin/sh
# Inputs that change while their stage runs, and what a stage may do without changing them.
set -eu
. "$(dirname "$0")/helpers.sh"

scenario "an input that changes during the run"
echo a > data
pipeline 'stage [ -e once ] || { touch once; echo b > data; }; cat data; echo a > data' 'input data' \
  'stage cat' 'stage cat'
run 0; expect_output b
expect_streams 0

scenario "an input that's rewritten at the same size, just after it was made"
echo old > f; touch edit
pipeline 'stage if test -e edit; then rm edit; echo new > f; fi; cat f' 'input f' 'stage cat'
run 0; expect_output new
echo old > f
run 0; expect_output old

scenario "an input that's changed and then given its old contents and time again"
echo a > data; touch -d @0 data
pipeline 'stage sleep 0.05; echo b > data; cat data; echo a > data; touch -d @0 data' 'input data' \
  'stage cat'
run 0; expect_output b
expect_streams 0

# Only the first write through a map changes the file's times, and none is reported.
scenario "an input that's changed through a memory map"
echo old > f
pipeline 'stage touch started; until test -e go; do sleep 0.05; done; cat f' 'input f' 'stage cat'
python3 - > out 2> err <<'END'
import mmap, os, subprocess, time
file = open('f', 'r+b')
mapped = mmap.mmap(file.fileno(), 0)
mapped[:] = b'old\n'
time.sleep(2.5)
run = subprocess.Popen([os.environ['PROGRAM'], 'p'])
while not os.path.exists('started') and run.poll() is None: time.sleep(0.05)
mapped[:] = b'new\n'
open('go', 'w').close()
run.wait()
END
expect_output new; expect_message 'f changed during the run'
echo old > f
run 0; expect_output old

# Each case has a link, where it's pointed for a while, and the declared name that leads through it.
for case in 'link:../new/file:links/link' 'folder:../new:links/folder/file' \
  'link:../new/file:chain' 'link:../new/file:absolute' 'link:../new/file:tree'; do
  scenario "a link that's pointed elsewhere and back during the run ($case)"
  link=links/${case%%:*} name=${case##*:} elsewhere=$(echo "$case" | cut -d : -f 2)
  mkdir old new links tree; echo old > old/file; echo new > new/file
  ln -s ../old/file links/link; ln -s ../old links/folder
  ln -s links/link chain; ln -s "$PWD/chain" absolute; ln -s ../chain tree/file
  pipeline "$(logged 1 "sh swap; find -L $name -type f -exec cat {} +; sh swap")" "input $name" \
    'stage cat'
  echo "was=\$(readlink $link); ln -sfn \$(cat other) $link; echo \$was > other" > swap
  echo "$elsewhere" > other
  run 0; expect_ran 1; expect_output new; expect_message "$link changed during the run"
  : > swap
  run 0; expect_ran 1; expect_output old
  cp -r old same; ln -sfn "$(readlink "$link" | sed s/old/same/)" "$link"
  run 0; expect_ran ''; expect_output old
done

scenario "a folder above an input that's moved away and back during the run"
mkdir data other; echo right > data/file; echo wrong > other/file
echo 'sleep 0.05; mv data aside; mv other data; mv aside other' > swap
pipeline 'stage sh swap; cat data/file; sh swap' 'input data/file' 'stage cat'
run 0; expect_output wrong
: > swap
run 0; expect_output right

scenario "a folder that's swapped and put back, and then gets a new file"
mkdir a b; echo A > a/f; echo B > b/f; touch swap
swap='rm swap; mv a c; mv b a; cat a/f; mv a b; mv c a; touch a/new'
pipeline "stage if test -e swap; then $swap; else cat a/f; fi" 'input a/f' 'stage cat' 'stage cat'
run 0; expect_output B
expect_streams 0
run 0; expect_output A

# The system can't hold the reports of this many new files.
export MANY=$(($(cat /proc/sys/fs/inotify/max_queued_events) + 1))

scenario "a swap whose report is lost, because repipe was paused"
mkdir a b; echo A > a/f; echo B > b/f
cat > swap <<'END'
kill -STOP "$1"
seq -f a/%.0f "$MANY" | xargs touch
mv a c; mv b a; cat a/f; mv a b; mv c a; touch a/new
kill -CONT "$1"
END
pipeline 'stage sh swap $PPID' 'input a/f' 'stage cat'
run 0; expect_output B
expect_streams 0

scenario "a working folder that's moved to another parent and back"
mkdir -p a/work b; echo A > a/f; echo B > b/f; cd a/work
pipeline 'stage here=$PWD; mv $here ../../b; cat ../f; mv ../work $here; touch new' 'input ../f' \
  'stage cat'
run 0; expect_output B
expect_streams 0

scenario "a stage that makes files beside its input, and in the folders above it"
mkdir -p a/deep; echo A > a/deep/f
pipeline "$(logged 1 'touch new a/new a/deep/new; cat a/deep/f')" "input $PWD/a/deep/f" 'stage cat'
run 0; expect_ran 1
run 0; expect_ran ''; expect_output A

scenario "a stage that makes more files there than the system can hold reports of"
mkdir a; echo A > a/f
pipeline "$(logged 1 'seq -f a/%.0f "$MANY" | xargs touch; cat a/f')" 'input a/f' 'stage cat'
run 0; expect_ran 1
run 0; expect_ran ''; expect_output A

scenario "a file that comes and goes in a store that's among the inputs"
mkdir -m 700 data; echo right > data/file; echo 'echo wrong > data/extra' > make
pipeline 'stage sh make; cat data/extra 2> /dev/null || cat data/file; rm -f data/extra' \
  'input data' 'stage cat'
run 0 --store data; expect_output wrong
: > make
run 0 --store data; expect_output right

scenario "a link that only leads to a file for part of the run"
mkdir tree; ln -s ../later tree/link
echo 'sleep 0.05; echo wrong > later' > make
pipeline 'stage sh make; cat tree/link 2> /dev/null; rm -f later' 'input tree' 'stage cat'
run 0; expect_output wrong
: > make
run 0; expect_output ''

scenario "a stage that runs another pipeline in its declared folder"
mkdir -p d/e; printf 'stage echo hi\nstage cat\n' > d/e/q
pipeline "$(logged 1 'cd d/e; "$PROGRAM" q -q')" 'input d' 'stage cat'
run 0; expect_ran 1
run 0; expect_ran ''; expect_output hi

scenario "a later stage that makes a .repipe while the folder is being read again"
mkdir -p d/e; truncate -s 200M d/big
pipeline "$(logged 1 'echo hi')" 'input d' 'stage cat; sleep 0.03; mkdir -p d/e/.repipe'
run 0; expect_ran 1
run 0; expect_ran ''; expect_output hi
