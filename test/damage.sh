#!/bin/sh
# Saved streams that are damaged, before a run has checked them or after.
set -eu
. "$(dirname "$0")/helpers.sh"

scenario "a damaged copy"
pipeline "$(logged 1 'seq 100000')" 'stage head -n 1; cat > /dev/null'
run 0; expect_ran 1
printf 9 | dd of="$(echo .repipe/p/*.stream)" conv=notrunc status=none
run 0; expect_ran 1; expect_output 1
run 0; expect_ran ''; expect_output 1

scenario "a damaged copy that's smaller than a block"
pipeline "$(logged 1 'seq 3')" 'stage xargs'
run 0; expect_ran 1; expect_output '1 2 3'
printf 9 | dd of="$(echo .repipe/p/*.stream)" conv=notrunc status=none
run 0; expect_ran 1; expect_output '1 2 3'
run 0; expect_ran ''; expect_output '1 2 3'

scenario "a saved stream that can't be read to its end stops the run"
pipeline 'stage seq 1000000' 'stage cat > /dev/null'
run 0
pipeline 'stage seq 1000000' 'stage truncate -s 500000 .repipe/p/*.stream; cat > /dev/null; touch saw_end'
run 2; expect_message .stream
[ ! -e saw_end ] || fail "a stage took part of its input for all of it"

scenario "a byte that changes while the stream is being read"
pipeline 'stage seq 1000000' 'stage cat > /dev/null'
run 0
echo 'printf x | dd of=$(echo .repipe/p/*.stream) bs=1 seek=3000000 conv=notrunc status=none' > harm
pipeline 'stage seq 1000000' 'stage sh harm; cksum' 'stage cat'
run 2; expect_output ''; expect_message .stream
: > harm
run 0; expect_output "$(seq 1000000 | cksum)"

# The reader may leave before the stream's end, so it's too late to find the damage there.
seq 300000 > "$top/numbers"
for at in 0 65535 65536 300001 1048575 1048576 1499999 1500000 1988894; do
  for reader in cat 'head -c 1500000'; do
    for harm in "printf x | dd bs=1 seek=$at conv=notrunc status=none of=" "truncate -s $at "; do
      scenario "no stage gets a wrong byte, and no run succeeds on part of a stream ($harm, $reader)"
      pipeline 'stage cat ../numbers' 'stage cat > /dev/null'
      run 0
      echo "$harm$(echo .repipe/p/*.stream)" > harm
      pipeline 'stage cat ../numbers' "stage sh harm; $reader" 'stage cat'
      $reader < ../numbers > right
      if timeout 60 "$PROGRAM" p > out 2> err; then
        cmp -s out right || fail "the run succeeded with the wrong output"
      else
        [ $? = 2 ] || fail "expected exit code 2"
        expect_message .stream
        cmp -s -n "$(wc -c < out)" out right || fail "a wrong byte was passed on"
      fi

      : > harm
      run 0
      cmp -s out right || fail "a wrong stream was saved"
    done
  done
done
