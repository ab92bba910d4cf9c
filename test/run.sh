#!/bin/sh
# Runs the built program, $PROGRAM, in an empty folder.
set -eu

# Runs a command, saves what it prints in the files out and err, and checks its exit code.
expect_exit() {
  expected_code=$1
  shift
  code=0
  "$@" > out 2> err || code=$?
  if [ "$code" != "$expected_code" ]; then
    echo "$*: expected exit code $expected_code, but got $code: $(cat err)"
    exit 1
  fi
}

expect_text() {
  grep -qF -- "$2" "$1" || { echo "expected '$2' in $1, but got: $(cat "$1")"; exit 1; }
}

# The scene in the help is one that works.
expect_exit 0 "$PROGRAM" --help
grep -E '^(title|own|target) ' out > scene
expect_exit 0 "$PROGRAM" scene --out saved.svg
expect_text saved.svg 'Crossing in a tideway'
expect_exit 0 "$PROGRAM" < scene
cmp out saved.svg

expect_exit 2 "$PROGRAM" scene --out scene
expect_text err 'would overwrite the scene'
expect_exit 2 "$PROGRAM" --out scene < scene
expect_text err 'would overwrite the scene'
expect_text scene 'own Osprey'

# Nor does it replace another scene, even a long one, through a link.
{ yes '# A comment' | head -n 100000; grep -v Tern scene; } > other
cp other original
ln -s other link
expect_exit 2 "$PROGRAM" scene --out link
cmp other original

# One mistake at the very end makes it another file. A pipe or a stream is just written to.
echo mistake >> other
expect_exit 0 "$PROGRAM" scene --out link
cmp other saved.svg
"$PROGRAM" scene --out /dev/stdout | cmp - saved.svg
expect_exit 0 "$PROGRAM" scene --out /dev/stdout
cmp out saved.svg

expect_exit 2 "$PROGRAM" missing
expect_text err 'no such file or folder'
