# What the other scripts share. They source this, and each starts in an empty folder.

# Shows the start of what went wrong in the last run, which `shape` may describe, and stops.
fail() {
  echo "${shape:+$shape: }$1"
  head -3 errors
  exit 1
}

# Takes the exit code to expect, and the arguments for the built program, $PROGRAM. What that prints
# goes to the files printed and errors.
run() {
  expected_code=$1
  shift
  code=0
  timeout 60 "$PROGRAM" "$@" > printed 2> errors || code=$?
  [ "$code" = "$expected_code" ] || fail "exit code $code, not $expected_code, for $*"
}

# Takes the exit code to expect, and runs the program on the folder's XML files, into a new folder,
# lists. A refusal has to leave no such folder.
run_on_all() {
  rm -rf lists
  run "$1" --out lists ./*.xml
  [ "$1" != 2 ] || [ ! -e lists ] || fail 'a refused run left lists'
}

# Takes what's counted, the number to expect, and the number that was found.
expect_count() {
  [ "$3" -eq "$2" ] || fail "$1: got $3, not $2"
}

# Takes how many lines should match, the pattern, and the file if it isn't printed.
expect_lines() {
  expect_count "lines with '$2'" "$1" "$(grep -c "$2" "${3:-printed}" || true)"
}
