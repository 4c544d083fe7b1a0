# What the scripts share. Each runs in an empty folder, and $PROGRAM is the built program.

fail() {
  echo "FAILED: $scenario: $*"
  [ ! -f err ] || cat err
  exit 1
}

# Starts a scenario in a folder of its own.
top=$PWD
scenario() {
  scenario=$1
  cd "$(mktemp -d "$top/case.XXXXXX")"
}

# Writes its arguments as the lines of the pipeline file p.
pipeline() { printf '%s\n' "$@" > p; }

# run CODE [OPTION...] runs p, saves what it prints in out and err, and checks its exit code.
run() {
  expected_code=$1
  shift
  code=0
  timeout 60 "$PROGRAM" p "$@" > out 2> err || code=$?
  [ "$code" = "$expected_code" ] || fail "expected exit code $expected_code, but got $code"
}

expect_output() { [ "$(cat out)" = "$1" ] || fail "expected '$1', but got '$(head -c 200 out)'"; }
expect_message() { grep -qF -- "$1" err || fail "expected the message '$1'"; }
expect_silence() { [ ! -s err ] || fail "it wasn't quiet"; }

# expect_reason STAGE TEXT checks why the plan said that a stage runs.
expect_reason() {
  awk -F '  +' -v stage="repipe: stage $1" '$1 == stage && $2 == "run" { print $3 }' err | grep -qF -- "$2" \
    || fail "expected '$2' in the reason for stage $1"
}

# A stage from `logged` notes its name in the file ran whenever it runs.
logged() { echo "stage echo $1 >> ran; $2"; }

# Checks which logged stages have run since the last check.
expect_ran() {
  ran=$(touch ran; sort ran | xargs)
  rm ran
  [ "$ran" = "$1" ] || fail "expected the stages '$1' to run, but '$ran' did"
}

# Waits for a command to succeed.
eventually() {
  for _ in $(seq 600); do
    if "$@"; then return; fi
    sleep 0.05
  done
  fail "gave up waiting for: $*"
}

has_streams() { [ "$(find .repipe/p -name '*.stream' 2> /dev/null | wc -l)" = "$1" ]; }
expect_streams() { has_streams "$1" || fail "expected $1 streams, but the store holds: $(ls .repipe/p)"; }

# Any change to the store, even one that's undone, changes this.
list_store() { find .repipe -printf '%p %s %C@\n' | sort; }
store_size() { find .repipe/p -type f -printf '%s\n' | awk '{ sum += $1 } END { print sum + 0 }'; }
