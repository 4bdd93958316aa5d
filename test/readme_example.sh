#!/bin/sh
# Runs README.md's example of one plan after another, and expects what README.md says it prints.
set -eu

. test/helpers/copy_package.sh

section=$(sed -n '/^## One plan after another$/,/^## W/p' README.md)
expected=$(printf '%s\n' "$section" | sed -n 's/.*that prints `\([^`]*\)`.*/\1/p')

# A caller in the package's own folder imports it without a scope.
printf '%s\n' "$section" | sed -n '/^```stet$/,/^```$/p' \
  | sed '/^```/d; s,^import federation/,import ,' > "$copy/caller/main.stet"

cd "$copy"
stet build caller/main.stet --dev -o example
printed=$(FEDERATION_KEY=6b1f0c9ad2e4478391a5be07c3d8f265 ./example)
if [ -z "$expected" ] || [ "$printed" != "$expected" ]; then
  echo "README.md says that it prints '$expected', and it printed '$printed'"
  exit 1
fi
