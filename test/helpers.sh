# What the scripts share. Each runs in an empty folder, and $PROGRAM is the built program.

fail() {
  echo "FAILED: $scenario: $*"
  [ ! -f err ] || cat err
  exit 1
}

# Starts a scenario in a folder of its own.
top=$PWD
scenario() {
  scenario=$1
  cd "$(mktemp -d "$top/case.XXXXXX")"
}

# Writes its arguments as the lines of the pipeline file p.
pipeline() { printf '%s\n' "$@" > p; }

# run CODE [OPTION...] runs p, saves what it prints in out and err, and checks its exit code.
run() {
  expected_code=$1
  shift
  code=0
  timeout 60 "$PROGRAM" p "$@" > out 2> err || code=$?
  [ "$code" = "$expected_code" ] || fail "expected exit code $expected_code, but got $code"
}

expect_output() { [ "$(cat out)" = "$1" ] || fail "expected '$1', but got '$(head -c 200 out)'"; }
expect_message() { grep -qF -- "$1" err || fail "expected the message '$1'"; }
