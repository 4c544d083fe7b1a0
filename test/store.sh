#!/bin/sh
# Runs that can't have their store.
set -eu
. "$(dirname "$0")/helpers.sh"

scenario "a default store that can't be made"
pipeline 'stage echo hi' 'stage cat'
echo 'not a folder' > .repipe
run 0 --quiet; expect_output hi; expect_message 'repipe: running without saving: '

scenario "a working folder in which nothing can be made"
pipeline 'stage echo hi' 'stage cat'
(here=$PWD; cd /proc; "$PROGRAM" "$here/p" > "$here/out" 2> "$here/err") || fail "it didn't run"
expect_output hi; expect_message 'repipe: running without saving: '
