#!/bin/sh
# Whoever reads the key can predict every winner, and stations show each other their logs. This
# tries ways for a caller to give the key away, and expects the compiler to refuse each one.
set -eu

. test/helpers/copy_package.sh

# Takes the error that's expected, and a line of the caller's.
expect_refused() {
  cat > "$copy/caller/main.stet" <<STET
import json
import pass_lottery { Plan, Roster, SharedKey }

fn main() {
  key = SharedKey([7; 16])
  $2
}
STET

  report=$(cd "$copy" && stet check caller/main.stet 2>&1) || true
  if ! echo "$report" | grep -q "^caller/main.stet:6:[0-9]*: error: $1:"; then
    echo "$report"
    echo "this wasn't refused with $1: $2"
    exit 1
  fi
}

expect_refused private-field '_ = key.hidden'
expect_refused not-public 'Console.print("{key.bytes()[0]}")'
expect_refused not-printable 'Console.print("{key}")'
expect_refused interpolation-type 'Log.line("{key}")'
expect_refused unmet-trait 'Console.print(json.encode(key))'

# A plan keeps the key, for when a station retires.
expect_refused not-printable 'Console.print("{Plan(key, Roster(), [])}")'
expect_refused interpolation-type 'Log.line("{Plan(key, Roster(), [])}")'
expect_refused unmet-trait 'Console.print(json.encode(Plan(key, Roster(), [])))'
