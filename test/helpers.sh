# What the scripts here share. Each of their scenarios is a function, which `scenario` runs.
set -eu

# Runs the function in $1 with any arguments. If it fails, for whatever reason, the script ends and
# says which scenario that was.
scenario() {
  current_scenario=$*
  trap 'echo "failed: $current_scenario" >&2' EXIT
  "$@"
  trap - EXIT
}

fail() {
  echo "$*" >&2
  exit 1
}

# Runs a command, saves what it prints in the files out and err, and checks its exit code.
expect_exit() {
  expected_code=$1
  shift
  code=0
  "$@" > out 2> err || code=$?
  [ "$code" = "$expected_code" ] ||
    fail "$*: expected exit code $expected_code, but got $code: $(cat err)"
}

# Checks that the file in $1 has the text in $2.
expect_text() {
  grep -qF -- "$2" "$1" || fail "expected '$2' in $1, but got: $(cat "$1")"
}
