#!/bin/sh
# --finish, which lets the stages go on when their reader has left.
set -eu
. "$(dirname "$0")/helpers.sh"

scenario "--finish saves the whole of a stream that head cut short"
pipeline "$(logged 1 'seq 1000000')" 'stage head -n 1'
run 0; expect_ran 1; expect_output 1
run 0 --finish; expect_ran 1; expect_output 1
pipeline "$(logged 1 'seq 1000000')" 'stage wc -l'
run 0; expect_ran ''; expect_output 1000000

scenario "--finish saves the streams behind a stage that fails at once"
pipeline "$(logged 1 'sleep 0.3; seq 1000000')" "$(logged 2 cat)" 'stage exit 5'
run 5; expect_ran '1 2'
run 5 --finish; expect_ran '1 2'
pipeline "$(logged 1 'sleep 0.3; seq 1000000')" "$(logged 2 cat)" 'stage tail -n 1'
run 0; expect_ran ''; expect_output 1000000

scenario "--finish goes on for an earlier stream's sake"
pipeline 'allowance 1M' "$(logged 1 'sleep 1; seq 100000')" 'stage sed "p;p;p"' 'stage head -n 1'
run 0 --finish; expect_ran 1
run 0 --finish; expect_ran ''; expect_output 1

scenario "--finish gives up on a stream that can't be saved"
pipeline 'allowance 1M' 'stage yes' 'stage cat' 'stage head -n 1'
run 0 --finish; expect_output y
expect_streams 0
