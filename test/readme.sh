#!/bin/sh
# Runs each example in README.md as it tells a reader to, and compares the output that it shows.
set -e

. test/support/projects.sh
enter_project_with_flexgrid
mkdir src

awk -v folder="$work" '
  /^```stet$/ { count += 1; file = folder "/" count ".example"; next }
  /^```text$/ { file = folder "/" count ".shown"; next }
  /^```$/ { file = "" }
  file { print >file }
' "$package/README.md"

for example in "$work"/*.example; do
  cp "$example" src/main.stet
  stet run src/main.stet >printed
  diff "${example%.example}.shown" printed
done
