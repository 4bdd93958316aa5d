#!/bin/sh
# Runs each of README.md's examples as it's shown, and expects what README.md says that it prints.
set -eu

. test/helpers/copy_package.sh

key=$(sed -n 's/^FEDERATION_KEY=\([0-9a-f]*\) .*/\1/p' README.md)
examples=$(grep -c '^```stet$' README.md)

for number in $(seq "$examples"); do
  # This runs from the example's first line up to the next example.
  section=$(awk -v number="$number" '/^```stet$/ { seen++; next } seen == number' README.md)
  expected=$(printf '%s\n' "$section" | sed -n 's/^That prints `\([^`]*\)`.*/\1/p')

  # A caller in the package's own folder imports it without a scope.
  printf '%s\n' "$section" | sed '/^```$/,$d; s,^import federation/,import ,' \
    > "$copy/caller/main.stet"

  (cd "$copy" && stet build caller/main.stet --dev -o example)
  printed=$(FEDERATION_KEY=$key "$copy/example")
  if [ -z "$expected" ] || [ "$printed" != "$expected" ]; then
    echo "README.md says that example $number prints '$expected', and it printed '$printed'"
    exit 1
  fi
done
