#!/bin/sh
# Tests the output and exit codes of the built program, $PROGRAM.
set -eu

scratch=$(mktemp -d)
trap 'rm -rf "$scratch"' EXIT
cd "$scratch"

# Runs a command, saves what it prints in the files out and err, and checks its exit code.
expect_exit() {
  expected_code=$1
  shift
  code=0
  "$@" > out 2> err || code=$?
  if [ "$code" != "$expected_code" ]; then
    echo "$*: expected exit code $expected_code, but got $code: $(cat err)"
    exit 1
  fi
}

expect_text() {
  grep -qF -- "$2" "$1" || { echo "expected '$2' in $1, but got: $(cat "$1")"; exit 1; }
}

echo '{"devices": [{"id": "lab-1", "software": ["App"]}]}' > inventory.json
echo '{"products": {}}' > no-terms.json
echo '{"products": {"App":
  {"vendor": "Acme", "measure": "device", "pricing": {"pack_price": 10}}}}' > terms.json

expect_exit 0 "$PROGRAM" inventory.json terms.json
expect_text out 'Total  $10.00'

expect_exit 1 "$PROGRAM" inventory.json no-terms.json
expect_text err "isn't in the terms"

expect_exit 2 "$PROGRAM" missing.json terms.json
expect_text err 'no such file or folder'

expect_exit 2 "$PROGRAM" inventory.json
expect_text err 'too few arguments'

# A quote that was cut short mustn't pass for a whole one.
if [ -w /dev/full ]; then
  expect_exit 3 sh -c '"$PROGRAM" inventory.json terms.json > /dev/full'
  expect_text err 'the output is incomplete'
fi

expect_exit 0 "$PROGRAM" --help
expect_text out usage
