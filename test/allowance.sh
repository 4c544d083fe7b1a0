#!/bin/sh
# Which streams get the space, and that they never take more.
set -eu
. "$(dirname "$0")/helpers.sh"

zeros() { echo "head -c $1 /dev/zero"; }
drop='cat > /dev/null'
expect_kept() { expect_message "stage $1's output is saved"; }
expect_no_room() { expect_message "stage $1's output isn't kept: the allowance has no room"; }

scenario "a slow stage's output displaces a quick one's"
pipeline 'allowance 1M' "$(logged 1 "$(zeros 800K)")" "$(logged 2 "$drop; sleep 1; $(zeros 700K)")" \
  'stage wc -c'
run 0; expect_ran '1 2'; expect_no_room 1; expect_kept 2
run 0; expect_ran ''; expect_output 716800

scenario "a small stream stays, though a larger one saves a little more"
pipeline 'allowance 1M' "stage sleep 1; $(zeros 200K)" "stage $drop; $(zeros 900K)" 'stage wc -c'
run 0; expect_kept 1; expect_no_room 2; expect_output 921600

scenario "the time that a slow reader holds a stream up isn't time saved"
pipeline "stage $(zeros 800K)" 'stage sleep 3; cat' 'stage wc -c'
run 0
grep -q "stage 1's output is saved .*saves 0\." err || fail "stage 1's time is too long"
grep -q "stage 2's output is saved .*saves [3-9]\." err || fail "stage 2's time is too short"

scenario "a stream saves the skipped stages' time too, and may displace the one that was read"
slow=$(logged 1 "sleep 1; $(zeros 800K)")
pipeline 'allowance 1M' "$slow" 'stage wc -c'
run 0; expect_ran 1
pipeline 'allowance 1M' "$slow" "stage $drop; $(zeros 500K)" 'stage wc -c'
run 0; expect_ran ''; expect_no_room 1
grep -q "stage 2's output is saved .*saves [1-9]" err || fail "stage 2's time is too short"

scenario "outdated streams make way, however much they saved"
pipeline 'allowance 1M' "stage sleep 1; $(zeros 600K)" 'stage wc -c'
run 0
pipeline 'allowance 1M' "stage $(zeros 700K)" 'stage wc -c'
run 0; expect_kept 1
expect_streams 1

scenario "a smaller allowance takes effect before any stage runs"
pipeline 'allowance 1M' "stage $(zeros 700K)" 'stage wc -c'
run 0
pipeline 'allowance 1M' "stage $(zeros 700K)" 'stage cat .repipe/p/* 2> /dev/null | wc -c'
run 0 --allowance 0; expect_output 0

scenario "the allowance holds in the middle of a run, counting files that are removed but open"
pipeline 'allowance 3M' "stage $(zeros 2M)" 'stage wc -c'
run 0
pipeline 'allowance 3M' "stage $(zeros 2M)" \
  'stage while [ "$(head -c 100K | wc -c)" != 0 ]; do sleep 0.02; head -c 70K /dev/zero; done' \
  'stage cat' 'stage wc -c'
rm out
"$PROGRAM" p > out 2> err &
pid=$!
samples=0
while [ ! -s out ] && kill -STOP "$pid"; do
  while grep -qs "^State:.[RSD]" "/proc/$pid/status"; do :; done
  used=$({
    find .repipe -type f -printf '%i %s\n'
    find "/proc/$pid/fd" -lname '*/.repipe/p/*' -exec stat -L -c '%i %s' {} +
  } 2> /dev/null | sort -u | awk '{ sum += $2 } END { print sum + 0 }')
  kill -CONT "$pid" 2> /dev/null || true
  [ "$used" -le 3145728 ] || fail "the store held $used bytes"
  samples=$((samples + 1))
  sleep 0.01
done
wait "$pid"
[ "$samples" -gt 0 ] || fail "nothing was measured"
expect_output 1505280

scenario "a disk that refuses the copy doesn't stop the pipeline"
pipeline "stage $(zeros 5M)" 'stage wc -c'
(ulimit -f 1000; run 0)
expect_output 5242880; expect_message "stage 1's output isn't kept"
[ "$(store_size)" = 0 ] || fail "a partial copy was left"

scenario "a leftover that can't be removed stops new copies, but not the pipeline"
pipeline "$(logged 1 'echo a')" 'stage cat'
run 0; expect_ran 1
mkdir -p ".repipe/p/$(printf %064d 0).repipe.part/stuck"
pipeline "$(logged 1 'echo a')" 'stage tr a b' 'stage cat'
run 0; expect_ran ''; expect_output b; expect_message "stage 2's output isn't kept"
expect_streams 1

scenario "a leftover that can't be removed doesn't keep others on the disk"
pipeline 'allowance 1K' 'stage echo a' 'stage cat'
mkdir -p -m 700 .repipe/p
mkdir -p ".repipe/p/$(printf f%063d 0).repipe.part/stuck"
seq 100000 > ".repipe/p/$(printf %064d 0).repipe.part"
run 0; expect_output a
[ "$(store_size)" -le 1024 ] || fail "the store is too large"

scenario "a stream of 5 GiB gets through, past the allowance"
pipeline 'allowance 10M' "stage $(zeros 5G)" 'stage wc -c'
run 0; expect_output 5368709120; expect_no_room 1

scenario "a second run learns from a stream that outgrew the allowance"
pipeline 'allowance 1M' "$(logged 1 "sleep 1; $(zeros 800K)")" "stage $drop; sleep 0.3; $(zeros 3M)" \
  'stage wc -c'
run 0; expect_ran 1; expect_no_room 2
run 0; expect_no_room 2; rm -f ran
run 0; expect_ran ''; expect_output 3145728

scenario "a stream that's always cut short doesn't keep displacing a good one"
pipeline 'allowance 1M' "$(logged 1 "sleep 1; $(zeros 800K)")" "stage $drop; yes" \
  'stage head -c 3M | wc -c'
run 0; run 0; rm ran
run 0; expect_ran ''; expect_output 3145728
run 0; expect_ran ''

scenario "nor does one that's too large, though its stage is edited before each run"
for round in 1 2 3 4 5; do
  pipeline 'allowance 1M' "$(logged 1 "sleep 0.7; $(zeros 600000)")" "stage $drop; seq 30000$round" \
    'stage wc -l'
  run 0; expect_output "30000$round"
  if [ "$round" -le 2 ]; then rm -f ran; else expect_ran ''; fi
done

for cause in 'input work' 'probe date +%N'; do
  scenario "nor does one whose source changes during every run, until it stops ($cause)"
  mkdir work
  pipeline 'allowance 1M' "$(logged 1 "sleep 0.2; $(zeros 600000)")" \
    "$(logged 2 'cat > $SCRATCH; sleep 0.6; cat $SCRATCH; rm $SCRATCH')" "$cause" 'stage wc -c'
  export SCRATCH=work/t
  run 0; run 0; rm ran
  for _ in 3 4 5; do run 0; expect_ran 2; expect_output 600000; done

  SCRATCH=t; sed -i 's/^probe date.*/probe true/' p
  run 0; run 0; rm ran
  run 0; expect_ran ''; expect_output 600000
done
