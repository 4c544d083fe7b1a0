#!/bin/sh
# What counts as a stage's declared input: variables, files, folders, links and the stores among them.
set -eu
. "$(dirname "$0")/helpers.sh"

scenario "a declared variable"
pipeline "$(logged 1 'echo "${WORD-unset}"')" 'env WORD' 'stage cat'
run 0; expect_ran 1; expect_output unset
export WORD=
run 0; expect_ran 1; expect_output ''
run 0; expect_ran ''
WORD=x
run 0; expect_ran 1; expect_output x
WORD=
run 0; expect_ran ''; expect_output ''
unset WORD
run 0; expect_ran ''; expect_output unset

scenario "a declared file counts by its contents, and has to be there"
pipeline "$(logged 1 'cat f')" 'input f' 'stage cat'
echo old > f
run 0; expect_ran 1; expect_output old
touch f
run 0; expect_ran ''; expect_output old
touch -r f stamp; echo new > f; touch -r stamp f
run 0; expect_ran 1; expect_output new
rm f
run 2; expect_ran ''; expect_output ''

scenario "a declared folder, with links in it"
mkdir tree; echo a > outside; ln -s ../outside tree/file; ln -s . tree/loop; ln -s none tree/dangling
pipeline "$(logged 1 'cat tree/file')" 'input tree' 'stage cat'
run 0; expect_ran 1
run 0; expect_ran ''
echo b > outside
run 0; expect_ran 1; expect_output b
mkfifo tree/pipe
run 2; expect_ran ''; expect_message tree/pipe

scenario "a declared folder that's also the store"
mkdir -m 700 data; echo a > data/file
pipeline "$(logged 1 'cat data/file')" 'input data' 'stage cat'
run 0 --store data; expect_ran 1
run 0 --store data; expect_ran ''
echo b > data/file
run 0 --store data; expect_ran 1; expect_output b

scenario "two pipelines that declare the folder that holds their stores"
mkdir w; echo old > w/data
for name in a b; do printf 'stage echo %s >> ../ran; cat data\ninput .\nstage cat\n' $name > w/$name; done
run_in_w() { for name; do (cd w; "$PROGRAM" "$name"); done > out 2> err; }
run_in_w a b; expect_ran 'a b'
run_in_w a b a b; expect_ran ''
echo new > w/data
run_in_w a; expect_ran a; expect_output new

scenario "a file in a .repipe only counts if it's declared by name"
mkdir -p d/e/.repipe
for case in 'd:old' 'd d/e/.repipe/f:new' 'd d/e/.repipe:new'; do
  pipeline 'stage cat d/e/.repipe/f' "input ${case%:*}" 'stage cat'
  echo old > d/e/.repipe/f; run 0; expect_output old
  echo new > d/e/.repipe/f; run 0; expect_output "${case#*:}"
done

scenario "a link that leads back to another of the folders above it"
mkdir -p tree/deep; echo top > tree/file; echo deep > tree/deep/file; ln -s . tree/deep/link
pipeline "$(logged 1 'cat tree/deep/link/file')" 'input tree' 'stage cat'
run 0; expect_output deep
ln -sfn .. tree/deep/link
run 0; expect_output top
ln -s endless tree/endless
run 2; expect_message endless

scenario "sixty folders that all link to each other"
for i in $(seq 60); do mkdir -p "tree/$i"; echo a > "tree/$i/file"; done
for i in $(seq 60); do (cd "tree/$i"; ln -s $(seq -f ../%g 60) .); done
pipeline "$(logged 1 'cat tree/1/2/60/file')" 'input tree' 'stage cat'
run 0; expect_ran 1
run 0; expect_ran ''
echo b > tree/60/file
run 0; expect_ran 1; expect_output b

scenario "a run that skips a stage reads its input just once"
head -c 10000000 /dev/zero > big
pipeline 'stage echo a' 'input big' 'stage cat > /dev/null; awk "/^rchar/ { print int(\$2 / 1e7) }" /proc/$PPID/io'
run 0
run 0; expect_output 1
