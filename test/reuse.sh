#!/bin/sh
# Which stages a rerun skips.
set -eu
. "$(dirname "$0")/helpers.sh"

words() {
  pipeline "$(logged 1 'cat words')" 'input words' "$(logged 2 "$1")" "$(logged 3 'uniq -c')" \
    "$(logged 4 "$2")"
}

scenario "edits"
printf 'b\na\nb\n' > words
words sort 'awk "{ print \$2 \$1 }" | xargs'
run 0; expect_ran '1 2 3 4'; expect_output 'a1 b2'
run 0; expect_ran '4'; expect_output 'a1 b2'
words sort 'wc -l'
run 0; expect_ran '4'; expect_output 2
words cat 'wc -l'
run 0; expect_ran '2 3 4'; expect_output 3
words sort 'wc -l'
run 0; expect_ran '4'; expect_output 2

touch words
run 0; expect_ran '4'
touch -r words stamp
printf 'b\na\nc\n' > words
touch -r stamp words
run 0; expect_ran '1 2 3 4'; expect_output 3

scenario "a declared variable"
pipeline "$(logged 1 'echo "${WORD-unset}"')" 'env WORD' 'stage cat'
run 0; expect_ran 1; expect_output unset
export WORD=
run 0; expect_ran 1; expect_output ''
run 0; expect_ran ''

scenario "a declared folder, with links in it"
mkdir tree; echo a > outside; ln -s ../outside tree/file; ln -s . tree/loop; ln -s none tree/dangling
pipeline "$(logged 1 'cat tree/file')" 'input tree' 'stage cat'
run 0; expect_ran 1
run 0; expect_ran ''
echo b > outside
run 0; expect_ran 1; expect_output b
mkfifo tree/pipe
run 2; expect_ran ''; expect_message tree/pipe

scenario "a declared folder that's also the store"
mkdir -m 700 data; echo a > data/file
pipeline "$(logged 1 'cat data/file')" 'input data' 'stage cat'
run 0 --store data; expect_ran 1
run 0 --store data; expect_ran ''
echo b > data/file
run 0 --store data; expect_ran 1; expect_output b

scenario "two pipelines that declare the folder that holds their stores"
mkdir w; echo old > w/data
for name in a b; do printf 'stage echo %s >> ../ran; cat data\ninput .\nstage cat\n' $name > w/$name; done
run_in_w() { for name; do (cd w; "$PROGRAM" "$name"); done > out 2> err; }
run_in_w a b; expect_ran 'a b'
run_in_w a b a b; expect_ran ''
echo new > w/data
run_in_w a; expect_ran a; expect_output new

scenario "a file in a .repipe only counts if it's declared by name"
mkdir -p d/e/.repipe
for case in 'd:old' 'd d/e/.repipe/f:new' 'd d/e/.repipe:new'; do
  pipeline 'stage cat d/e/.repipe/f' "input ${case%:*}" 'stage cat'
  echo old > d/e/.repipe/f; run 0; expect_output old
  echo new > d/e/.repipe/f; run 0; expect_output "${case#*:}"
done

scenario "a stage that runs another pipeline in its declared folder"
mkdir -p d/e; printf 'stage echo hi\nstage cat\n' > d/e/q
pipeline "$(logged 1 'cd d/e; "$PROGRAM" q -q')" 'input d' 'stage cat'
run 0; expect_ran 1
run 0; expect_ran ''; expect_output hi

scenario "a later stage that makes a .repipe while the folder is being read again"
mkdir -p d/e; truncate -s 200M d/big
pipeline "$(logged 1 'echo hi')" 'input d' 'stage cat; sleep 0.03; mkdir -p d/e/.repipe'
run 0; expect_ran 1
run 0; expect_ran ''; expect_output hi

scenario "the same pipeline in another folder"
pipeline 'stage basename "$PWD"' 'stage cat'
run 0
mkdir other
(cd other; "$PROGRAM" ../p > ../out 2> ../err)
expect_output other

scenario "a failure, which only the stages before it outlast"
pipeline "$(logged 1 'echo a')" "$(logged 2 'cat; test -e fixed')" "$(logged 3 cat)" 'stage cat'
run 1; expect_ran '1 2 3'
touch fixed
run 0; expect_ran '2 3'; expect_output a

scenario "a failure early in a | is only seen if the commands are stages of their own"
seq 100000 | gzip | head -c 1000 > torn.gz
pipeline "$(logged 1 'gzip -dc torn.gz | sort')" 'input torn.gz' 'stage wc -l'
run 0; expect_ran 1
run 0; expect_ran ''
rm -r .repipe
pipeline 'stage gzip -dc torn.gz' 'input torn.gz' 'stage sort' 'stage wc -l'
run 1
expect_streams 0

scenario "a stage that fails after its output has ended"
pipeline "$(logged 1 'echo a; exec >&-; sleep 0.5; exit 1')" "$(logged 2 cat)" 'stage cat'
run 1; expect_ran '1 2'
expect_streams 0

scenario "a stream that's cut short, whether or not its stage minds"
for writer in 'seq 1000000' 'seq 1000000; true' 'trap "" PIPE; seq 1000000 2> /dev/null; true'; do
  pipeline "stage $writer" 'stage head -n 1' 'stage cat'
  run 0; expect_output 1
  [ -z "$(ls .repipe/p)" ] || fail "something was saved"
  pipeline "stage $writer" 'stage wc -l'
  run 0; expect_output 1000000
  rm -r .repipe/p
done

scenario "a reader that leaves a saved stream doesn't spoil it"
pipeline "$(logged 1 'seq 1000000')" 'stage wc -l'
run 0; expect_ran 1
pipeline "$(logged 1 'seq 1000000')" 'stage head -n 1'
run 0; expect_ran ''; expect_output 1
pipeline "$(logged 1 'seq 1000000')" 'stage test -p /dev/stdin && tail -n 1'
run 0; expect_ran ''; expect_output 1000000

scenario "an input that changes during the run"
echo a > data
pipeline 'stage [ -e once ] || { touch once; echo b > data; }; cat data; echo a > data' 'input data' \
  'stage cat' 'stage cat'
run 0; expect_output b
expect_streams 0

scenario "an input that's rewritten at the same size, just after it was made"
echo old > f; touch edit
pipeline 'stage if test -e edit; then rm edit; echo new > f; fi; cat f' 'input f' 'stage cat'
run 0; expect_output new
echo old > f
run 0; expect_output old

scenario "an input that's changed and then given its old contents and time again"
echo a > data; touch -d @0 data
pipeline 'stage sleep 0.05; echo b > data; cat data; echo a > data; touch -d @0 data' 'input data' \
  'stage cat'
run 0; expect_output b
expect_streams 0

# Only the first write through a map changes the file's times, and none is reported.
scenario "an input that's changed through a memory map"
echo old > f
pipeline 'stage touch started; until test -e go; do sleep 0.05; done; cat f' 'input f' 'stage cat'
python3 - > out 2> err <<'END'
import mmap, os, subprocess, time
file = open('f', 'r+b')
mapped = mmap.mmap(file.fileno(), 0)
mapped[:] = b'old\n'
time.sleep(2.5)
run = subprocess.Popen([os.environ['PROGRAM'], 'p'])
while not os.path.exists('started') and run.poll() is None: time.sleep(0.05)
mapped[:] = b'new\n'
open('go', 'w').close()
run.wait()
END
expect_output new; expect_message 'f changed during the run'
echo old > f
run 0; expect_output old

scenario "a run that skips a stage reads its input just once"
head -c 10000000 /dev/zero > big
pipeline 'stage echo a' 'input big' 'stage cat > /dev/null; awk "/^rchar/ { print int(\$2 / 1e7) }" /proc/$PPID/io'
run 0
run 0; expect_output 1

# Each case has a link, where it's pointed for a while, and the declared name that leads through it.
for case in 'link:../new/file:links/link' 'folder:../new:links/folder/file' \
  'link:../new/file:chain' 'link:../new/file:absolute' 'link:../new/file:tree'; do
  scenario "a link that's pointed elsewhere and back during the run ($case)"
  link=links/${case%%:*} name=${case##*:} elsewhere=$(echo "$case" | cut -d : -f 2)
  mkdir old new links tree; echo old > old/file; echo new > new/file
  ln -s ../old/file links/link; ln -s ../old links/folder
  ln -s links/link chain; ln -s "$PWD/chain" absolute; ln -s ../chain tree/file
  pipeline "$(logged 1 "sh swap; find -L $name -type f -exec cat {} +; sh swap")" "input $name" \
    'stage cat'
  echo "was=\$(readlink $link); ln -sfn \$(cat other) $link; echo \$was > other" > swap
  echo "$elsewhere" > other
  run 0; expect_ran 1; expect_output new; expect_message "$link changed during the run"
  : > swap
  run 0; expect_ran 1; expect_output old
  cp -r old same; ln -sfn "$(readlink "$link" | sed s/old/same/)" "$link"
  run 0; expect_ran ''; expect_output old
done

scenario "a folder above an input that's moved away and back during the run"
mkdir data other; echo right > data/file; echo wrong > other/file
echo 'sleep 0.05; mv data aside; mv other data; mv aside other' > swap
pipeline 'stage sh swap; cat data/file; sh swap' 'input data/file' 'stage cat'
run 0; expect_output wrong
: > swap
run 0; expect_output right

scenario "a folder that's swapped and put back, and then gets a new file"
mkdir a b; echo A > a/f; echo B > b/f; touch swap
swap='rm swap; mv a c; mv b a; cat a/f; mv a b; mv c a; touch a/new'
pipeline "stage if test -e swap; then $swap; else cat a/f; fi" 'input a/f' 'stage cat' 'stage cat'
run 0; expect_output B
expect_streams 0
run 0; expect_output A

# The system can't hold the reports of this many new files.
export MANY=$(($(cat /proc/sys/fs/inotify/max_queued_events) + 1))

scenario "a swap whose report is lost, because repipe was paused"
mkdir a b; echo A > a/f; echo B > b/f
cat > swap <<'END'
kill -STOP "$1"
seq -f a/%.0f "$MANY" | xargs touch
mv a c; mv b a; cat a/f; mv a b; mv c a; touch a/new
kill -CONT "$1"
END
pipeline 'stage sh swap $PPID' 'input a/f' 'stage cat'
run 0; expect_output B
expect_streams 0

scenario "a working folder that's moved to another parent and back"
mkdir -p a/work b; echo A > a/f; echo B > b/f; cd a/work
pipeline 'stage here=$PWD; mv $here ../../b; cat ../f; mv ../work $here; touch new' 'input ../f' \
  'stage cat'
run 0; expect_output B
expect_streams 0

scenario "a stage that makes files beside its input, and in the folders above it"
mkdir -p a/deep; echo A > a/deep/f
pipeline "$(logged 1 'touch new a/new a/deep/new; cat a/deep/f')" "input $PWD/a/deep/f" 'stage cat'
run 0; expect_ran 1
run 0; expect_ran ''; expect_output A

scenario "a stage that makes more files there than the system can hold reports of"
mkdir a; echo A > a/f
pipeline "$(logged 1 'seq -f a/%.0f "$MANY" | xargs touch; cat a/f')" 'input a/f' 'stage cat'
run 0; expect_ran 1
run 0; expect_ran ''; expect_output A

scenario "a file that comes and goes in a store that's among the inputs"
mkdir -m 700 data; echo right > data/file; echo 'echo wrong > data/extra' > make
pipeline 'stage sh make; cat data/extra 2> /dev/null || cat data/file; rm -f data/extra' \
  'input data' 'stage cat'
run 0 --store data; expect_output wrong
: > make
run 0 --store data; expect_output right

scenario "a link that only leads to a file for part of the run"
mkdir tree; ln -s ../later tree/link
echo 'sleep 0.05; echo wrong > later' > make
pipeline 'stage sh make; cat tree/link 2> /dev/null; rm -f later' 'input tree' 'stage cat'
run 0; expect_output wrong
: > make
run 0; expect_output ''

scenario "a link that leads back to another of the folders above it"
mkdir -p tree/deep; echo top > tree/file; echo deep > tree/deep/file; ln -s . tree/deep/link
pipeline "$(logged 1 'cat tree/deep/link/file')" 'input tree' 'stage cat'
run 0; expect_output deep
ln -sfn .. tree/deep/link
run 0; expect_output top
ln -s endless tree/endless
run 2; expect_message endless

scenario "sixty folders that all link to each other"
for i in $(seq 60); do mkdir -p "tree/$i"; echo a > "tree/$i/file"; done
for i in $(seq 60); do (cd "tree/$i"; ln -s $(seq -f ../%g 60) .); done
pipeline "$(logged 1 'cat tree/1/2/60/file')" 'input tree' 'stage cat'
run 0; expect_ran 1
run 0; expect_ran ''
echo b > tree/60/file
run 0; expect_ran 1; expect_output b

scenario "a damaged copy"
pipeline "$(logged 1 'seq 100000')" 'stage head -n 1; cat > /dev/null'
run 0; expect_ran 1
printf 9 | dd of="$(echo .repipe/p/*.stream)" conv=notrunc status=none
run 0; expect_ran 1; expect_output 1
run 0; expect_ran ''; expect_output 1

scenario "several runs at once"
pipeline "$(logged 1 'sleep 0.3; seq 100000')" 'stage wc -l'
for i in 1 2 3 4; do "$PROGRAM" p > "out$i" 2> "err$i" & done
wait
cat out? | xargs > out
expect_ran 1; expect_output '100000 100000 100000 100000'

scenario "an input that's edited while a run waits for its turn"
echo a > data; mkfifo go
pipeline 'stage cat data' 'input data' 'stage cat; [ -e held ] || { touch held; cat go; }'
"$PROGRAM" p > first 2>&1 &
eventually has_streams 1
eventually test -e held
"$PROGRAM" p > out 2> err &
eventually grep -qs 'waiting for another run' err
echo b > data; : > go
wait
expect_output b

scenario "--finish saves the streams behind a stage that fails at once"
pipeline "$(logged 1 'sleep 0.3; seq 1000000')" "$(logged 2 cat)" 'stage exit 5'
run 5; expect_ran '1 2'
run 5 --finish; expect_ran '1 2'
pipeline "$(logged 1 'sleep 0.3; seq 1000000')" "$(logged 2 cat)" 'stage tail -n 1'
run 0; expect_ran ''; expect_output 1000000

scenario "--finish goes on for an earlier stream's sake"
pipeline 'allowance 1M' "$(logged 1 'sleep 1; seq 100000')" 'stage sed "p;p;p"' 'stage head -n 1'
run 0 --finish; expect_ran 1
run 0 --finish; expect_ran ''; expect_output 1

scenario "--finish gives up on a stream that can't be saved"
pipeline 'allowance 1M' 'stage yes' 'stage cat' 'stage head -n 1'
run 0 --finish; expect_output y
expect_streams 0
