#!/bin/sh
# Probes that fetch a declared file.
set -eu
. "$(dirname "$0")/helpers.sh"

scenario "a probe may fetch a declared file"
pipeline "$(logged 1 'cat copy')" 'input copy' 'probe cp db copy' 'stage cat'
echo old > db; run 0; expect_ran 1
run 0; expect_ran ''; expect_output old
echo new > db; run 0; expect_ran 1; expect_output new

scenario "a probe doesn't fetch the file again under a later stage"
seq 1000000 > remote
pipeline 'stage head -n 1 f' 'input f' 'probe cp remote f' 'stage cat - f' 'input f' 'stage wc -l'
run 0; expect_output 1000001
expect_streams 2

scenario "nor does a slow fetch, and both streams are picked up"
printf 'a\nb\nc\n' > remote
pipeline "$(logged 1 'head -n 1 f')" 'input f' 'probe (sleep 1; cat remote) > f' \
  "$(logged 2 'sleep 0.5; cat; wc -l < f')" 'input f' 'stage xargs'
run 0; expect_ran '1 2'; expect_output 'a 3'
run 0; expect_ran ''; expect_output 'a 3'

# However a probe fetches, and whichever stage declares what it writes, it never runs beside a stage.
reading='cat; sleep 0.1; cat d/f; echo read >> log'

# The last fetch only makes a file for a moment, so it takes a declared folder to show it.
for case in 'cp remote d/f:d/f' 'cp -p remote d/f:d/f' 'cp remote new; mv new d/f:d/f' \
  'rm -f d/f; ln -s ../remote d/f:d/f' 'rm -r d; mkdir d; cp remote d/f:d/f' 'cp remote d/f:link' \
  'cp remote d/f:d' 'cp remote d/new; rm d/new:d'; do
  for declarer in 1 2 3; do
    for was_there in yes no; do
      [ "$was_there" = yes ] || [ "${case#*:}" = d/f ] || continue
      scenario "${case%:*}, where stage $declarer declares ${case#*:} (was there: $was_there)"
      mkdir d; ln -s d/f link; echo data > remote
      [ "$was_there" = no ] || cp -p remote d/f
      pipeline 'stage echo a' "probe echo fetch >> log; ${case%:*}"
      for stage in 1 2 3; do
        [ "$stage" = 1 ] || echo "stage $reading" >> p
        [ "$stage" != "$declarer" ] || echo "input ${case#*:}" >> p
      done

      run 0; expect_output "$(printf 'a\ndata\ndata')"
      [ "$(xargs < log)" = 'fetch read read fetch' ] || fail "the run did: $(xargs < log)"
      expect_streams 2
    done
  done
done

# The last stage can't end until the probe has run again.
for input in f . 'f absent pipe'; do
  scenario "a probe that writes no declared file runs again at once, however new they are ($input)"
  mkdir w; cd w; mkfifo pipe; echo hi > f
  pipeline 'stage cat f' 'input f' 'probe echo again >> ../asked' \
    'stage cat; until [ "$(wc -l < ../asked)" = 2 ]; do sleep 0.05; done' "input $input"
  run 0; expect_output hi
done

scenario "a stream that waits for a fetch outlasts a later stage's failure"
echo data > remote
pipeline "$(logged 1 'cat f')" 'input f' 'probe cp remote f' 'stage cat; exit 3' 'stage cat'
run 3; expect_ran 1
run 3; expect_ran ''; expect_output data

scenario "--finish doesn't keep an endless stage going for its sake"
echo data > remote
pipeline 'allowance 1M' 'stage cat f' 'input f' 'probe cp remote f' 'stage cat; yes' 'stage head -n 1'
run 0 --finish; expect_output data

scenario "nothing is saved if a probe that fetches then prints something else"
echo old > remote
pipeline 'stage cat f' 'input f' 'probe cp remote f; cat f' 'stage cat; echo new > remote'
run 0; expect_output old; expect_message "isn't kept: the probe"
expect_streams 0
