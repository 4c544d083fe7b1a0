#!/bin/sh
# After each of many random edits, repipe prints what the shell prints for the same commands.
set -eu
. "$(dirname "$0")/helpers.sh"

seed=7
draw() {
  seed=$(((seed * 1103515245 + 12345) % 2147483648))
  drawn=$((seed / 65536 % $1))
}

command_for() {
  case $1 in
    0) echo 'cat' ;;
    1) echo 'sort -r' ;;
    2) echo 'sed p' ;;
    3) echo 'head -n 50' ;;
    4) echo 'cat - extra' ;;
    5) echo 'if [ -e broken ]; then head -n 20000; exit 1; else cat; fi' ;;
  esac
}

scenario "random edits"
seq 40000 > data
echo 0 > extra
second=0 third=1 fourth=2 allowance=10M skips=0
for round in $(seq 200); do
  draw 6; choice=$drawn
  draw 8
  case $drawn in
    0) second=$choice ;;
    1) third=$choice ;;
    2) fourth=$choice ;;
    3) seq "$choice" 40000 > data ;;
    4) echo "$choice" > extra ;;
    5) allowance=$((choice * choice * 100))K ;;
    6) rm broken 2> /dev/null || touch broken ;;
  esac

  pipeline "allowance $allowance" 'stage cat data' 'input data'
  line='cat data'
  for stage in "$second" "$third" "$fourth"; do
    echo "stage $(command_for "$stage")" >> p
    [ "$stage" != 4 ] || echo 'input extra' >> p
    line="$line | { $(command_for "$stage"); }"
  done
  echo 'stage cksum' >> p

  finish=
  [ $((round % 2)) = 0 ] || finish=--finish
  timeout 60 "$PROGRAM" p $finish > out 2> err || [ -e broken ] || fail "round $round failed"

  # `broken` isn't declared, so a stream that was saved before it appeared may still be used.
  [ -e broken ] || expect_output "$(sh -c "$line | cksum")"
  [ "$(store_size)" -le "$(numfmt --from=iec "$allowance")" ] || fail "the store is too large"
  if grep -q ' skip ' err; then skips=$((skips + 1)); fi
done

[ "$skips" -ge 50 ] || fail "only $skips runs skipped a stage"
