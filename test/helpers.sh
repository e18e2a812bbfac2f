# What the scripts in this folder share. Each starts in an empty folder, with the built program's
# path in $PROGRAM.
set -eu
unset VISUAL EDITOR
example=$(dirname "$0")/../example

fail() {
  echo "$1"
  exit 1
}

# Makes the folder a fresh copy of the example cell.
copy_example() {
  rm -rf "$1"
  cp -R "$example" "$1"
}

# Runs a command, saves what it prints in the files out and err, and checks its exit code.
expect_exit() {
  expected_code=$1
  shift
  code=0
  "$@" > out 2> err || code=$?
  test "$code" = "$expected_code" ||
    fail "$*: expected exit code $expected_code, but got $code: $(cat err)"
}

# Checks that a file contains some text.
expect_text() {
  grep -qF -- "$2" "$1" || fail "expected '$2' in $1, but got: $(cat "$1")"
}
