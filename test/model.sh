#!/bin/sh
# After each of many random edits, repipe runs the stages that a model says it should, as its dry run
# foretold. What it prints and saves is what the shell makes of the same commands.
set -eu
. "$(dirname "$0")/helpers.sh"

seed=7
draw() {
  seed=$(((seed * 1103515245 + 12345) % 2147483648))
  drawn=$((seed / 65536 % $1))
}

# Stage 1 reads the data, stages 2 to 4 are drawn from these, and stage 5 sums it up.
# BROKEN isn't declared, so a stream that was saved before it was set may still be used.
# Nor is CODE, so a stream is judged by the code that its stages exited with when they ran.
command_of() {
  kind=$(echo "data $second $third $fourth sum" | cut -d ' ' -f "$1")
  declaration=
  case $kind in
    data) command='cat data' declaration='input data' ;;
    0) command='cat' ;;
    1) command='sort -r' ;;
    2) command='sed p' ;;
    3) command='head -n 50' ;;
    4) command='cat - extra' declaration='input extra' ;;
    5) command="if [ \"\$BROKEN\" ]; then head -n 20000; exit 1$1; else cat; fi" ;;
    6) command='cat; echo "$WORD"' declaration='env WORD' ;;
    7) command='cat - source' declaration='probe cat source' ;;
    8) command='cat; exit $CODE' declaration="ok $listed" ;;
    sum) command='cksum' ;;
  esac
}

# Writes p, and names each stage's output by everything that's behind it.
describe() {
  pipeline "allowance $allowance"
  name= behind=
  for stage in 1 2 3 4 5; do
    command_of "$stage"
    { logged "$stage" "$command"; echo "$declaration"; } >> p
    if [ "$stage" = "$fleeting" ]; then echo 'expires 0s'; else echo 'expires 1d'; fi >> p
    case $declaration in
      input*) declared=$(cksum < "${declaration#input }") ;;
      env*) declared=$WORD ;;
      probe*) declared=$(cat source) ;;
      *) declared= ;;
    esac
    name=$(echo "$name $command $declared" | md5sum | cut -c 1-32)
    ln -sfn "known/$name" "output$stage"
    behind="$behind known/$name"
    echo "$behind" > "behind/$name"
  done
}

# known/NAME is a link to the file in which an earlier run saved that stream, intact.
is_saved() { [ -e "output$1" ]; }

damage_latest() {
  for stage in 4 3 2 1; do
    is_saved "$stage" || continue
    printf x | dd of="output$stage" conv=notrunc status=none
    touch -d @0 "output$stage"
    rm "$(readlink "output$stage")"
    damaged=$((damaged + 1))
    return
  done
}

stage_of() { grep -ao 'echo . >> ran' "$1" | wc -l; }

is_listed() { case " $listed " in *" $1 "*) ;; *) false ;; esac; }

# codes/NAME has the codes that the stages behind a saved stream exited with.
has_unlisted_code() {
  for exited in $(cat "codes/${1#known/}"); do is_listed "$exited" || return 0; done
  false
}

# Forgets the streams that this run has to remove, and lists their files in `stale`. Those of an
# earlier version go too, if they were made from the output that now expires at once.
forget_stale() {
  stale=
  for link in known/*; do
    [ -e "$link" ] || continue
    if [ "$(stage_of "$link")" -ge "${redo:-6}" ] \
      || { [ "$fleeting" ] && grep -q "$(readlink "output$fleeting")" "behind/${link#known/}"; }; then
      stale="$stale $(readlink "$link" | cut -c 4-)"
      rm "$link"
      staled=$((staled + 1))
    fi
  done

  for stage in 1 2 3 4; do
    is_saved "$stage" || continue
    link=$(readlink "output$stage")
    has_unlisted_code "$link" || continue
    stale="$stale $(readlink "$link" | cut -c 4-)"
    rm "$link"
    unlisted=$((unlisted + 1))
  done
}

# Sets `skipped`. A saved stream may only be passed over for lack of room, and the plan has to say so.
check_plan() {
  skipped=$(grep -c '^stage . *skip ' plan || true)
  [ "$skipped" = 0 ] || is_saved "$skipped" || fail "it starts from a stream that isn't valid"
  for stage in $(seq $((skipped + 1)) 4); do
    is_saved "$stage" || continue
    case $(sed -n "${stage}p" plan) in
      *'no room'*) [ "$(store_size)" -gt "$limit" ] ;;
      *'deserves its room'*) [ "$allowance" != "$plenty" ] ;;
      *) false ;;
    esac || fail "stage $stage's output was passed over"
  done
}

# Works out what the stages do when the first $skipped come from a run that succeeded.
foresee() {
  line=true failure=0 first_failed=6 may_cut_short= codes=
  [ "$skipped" = 0 ] || codes=$(cat "codes/$(basename "$(readlink "output$skipped")")")
  [ -z "$(echo "$codes" | tr -d ' 0')" ] || excused=$((excused + 1))
  for stage in 1 2 3 4 5; do
    command_of "$stage"
    if [ "$stage" -le "$skipped" ]; then command="BROKEN=; $command"; fi
    line="$line | { $command; }"
    echo "$line" > "through$stage"

    if [ "$kind" = 8 ] && [ "$stage" -gt "$skipped" ]; then
      codes="$codes $CODE"
      if ! is_listed "$CODE"; then
        failure=$CODE
        [ "$first_failed" -lt "$stage" ] || first_failed=$stage
      fi
    fi
    echo "$codes" > "codes$stage"

    leaves_early=
    if [ "$kind" = 3 ]; then leaves_early=yes; fi
    if [ "$kind" = 5 ] && [ "$BROKEN" ] && [ "$stage" -gt "$skipped" ]; then
      failure=1$stage leaves_early=yes
      [ "$first_failed" -lt "$stage" ] || first_failed=$stage
    fi

    # Leaving a saved stream spoils nothing. Otherwise it's a race, unless the run has --finish.
    if [ "$leaves_early" ] && [ "$stage" -gt $((skipped + 1)) ] && [ -z "$finish" ]; then
      may_cut_short=yes
    fi
  done
}

# Checks each stream that the run saved, and remembers it. The older files are dated 1970.
check_new_streams() {
  for file in $stale; do
    [ ! -e "$file" ] || [ "$(stat -c %Y "$file")" != 0 ] || fail "a stale stream was left"
  done

  for file in $(find .repipe/p -name '*.stream' -newermt @1); do
    stage=$(stage_of "$file")
    [ "$stage" -lt "${fleeting:-6}" ] || fail "stage $stage's output was saved, to expire at once"
    [ "$stage" -lt "$first_failed" ] || fail "stage $stage's output was saved after a failure"
    size=$(tail -c 32 "$file" | od -An -tu8 -N 8 --endian=little)
    [ "$(head -c $((size)) "$file" | cksum)" = "$(sh "through$stage" | cksum)" ] \
      || fail "stage $stage's saved stream isn't its whole output"
    touch -d @0 "$file"
    cp "codes$stage" "codes/$(basename "$(readlink "output$stage")")"
    ln -sf "../$file" "$(readlink "output$stage")"
  done

  if [ "$allowance" = "$plenty" ] && [ -z "$may_cut_short" ]; then
    for stage in $(seq $((skipped + 1)) 4); do
      [ "$stage" -lt "${fleeting:-6}" ] || break
      [ "$stage" -ge "$first_failed" ] || is_saved "$stage" || fail "stage $stage's output was lost"
    done
  fi
}

scenario "random edits"
mkdir -p -m 700 known behind codes .repipe/p
seq 40000 > data
echo 0 > extra
echo 0 > source
export WORD=0 BROKEN= CODE=1
plenty=10M
second=7 third=5 fourth=2 allowance=$plenty skips=0 failures=0 damaged=0 staled=0 probed=0
listed='0 1' excused=0 unlisted=0
for round in $(seq 200); do
  scenario="random edits, round $round"
  draw 8; choice=$drawn
  draw 11
  case $drawn in
    0) second=$choice ;;
    1) third=$choice ;;
    2) fourth=$choice ;;
    3) seq "$choice" 40000 > data ;;
    4) echo "$choice" > extra ;;
    5) allowance=$((choice * choice * 100))K ;;
    6) if [ "$BROKEN" ]; then BROKEN=; else BROKEN=yes; fi ;;
    7) WORD=$choice ;;
    8) allowance=$plenty ;;
    9) damage_latest ;;
  esac

  redo= fleeting=
  draw 5; choice=$((drawn + 1))
  draw 12
  case $drawn in
    0 | 1 | 2) echo "$choice" > source ;;
    3) redo=$choice ;;
    4) fleeting=$choice ;;
    5) fourth=7 ;;
  esac

  draw 3; choice=$drawn
  draw 16
  case $drawn in
    0) second=8 ;;
    1) third=8 ;;
    2) CODE=$choice ;;
    3 | 4) listed="0 $choice" ;;
    5 | 6 | 7 | 8) listed='2 0 1' ;;
  esac

  describe
  forget_stale
  limit=$(numfmt --from=iec "$allowance")
  finish=
  [ $((round % 2)) = 0 ] || finish=--finish

  before=$(list_store)
  run 0 --dry-run $finish ${redo:+--redo $redo}; expect_ran ''
  [ "$(list_store)" = "$before" ] || fail "the dry run changed the store"
  mv out plan
  check_plan

  foresee
  run "$failure" $finish ${redo:+--redo $redo}
  sed -n '1,5s/^repipe: //p' err | cmp -s - plan || fail "the dry run said: $(cat plan)"
  expect_ran "$(seq -s ' ' $((skipped + 1)) 5)"
  expect_output "$(sh through5)"
  check_new_streams
  [ "$(store_size)" -le "$limit" ] || fail "the store is too large"

  [ "$skipped" = 0 ] || skips=$((skips + 1))
  [ "$failure" = 0 ] || failures=$((failures + 1))
  ! grep -q 'prints something else' plan || probed=$((probed + 1))
done

[ "$skips" -ge 50 ] || fail "only $skips runs skipped a stage"
[ "$failures" -ge 10 ] && [ "$damaged" -ge 5 ] || fail "only $failures failed, $damaged were damaged"
[ "$staled" -ge 20 ] && [ "$probed" -ge 5 ] || fail "only $staled went stale, $probed probes changed"
[ "$excused" -ge 10 ] && [ "$unlisted" -ge 5 ] \
  || fail "only $excused runs skipped a listed code, $unlisted streams lost theirs"
