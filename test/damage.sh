#!/bin/sh
# Saved streams that are damaged after a run has checked them.
set -eu
. "$(dirname "$0")/helpers.sh"

scenario "a byte that changes while the stream is being read"
pipeline 'stage seq 1000000' 'stage cat > /dev/null'
run 0
echo 'printf x | dd of=$(echo .repipe/p/*.stream) bs=1 seek=3000000 conv=notrunc status=none' > harm
pipeline 'stage seq 1000000' 'stage sh harm; cksum' 'stage cat'
run 2; expect_output ''; expect_message .stream
: > harm
run 0; expect_output "$(seq 1000000 | cksum)"
