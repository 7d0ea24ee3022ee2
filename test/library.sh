#!/bin/sh
# Builds libraries on the package, as an operator who shares their records would, and adds each to
# an empty project. `stet add` proves the package's guards again there, and how well it does depends
# on what the library uses.
set -e

package=$PWD
work=$(mktemp -d)
trap 'rm -rf "$work"' EXIT
cd "$work"
mkdir records
head -n 1 "$package/package.stet" >records/package.stet
(cd records && stet add "$package" optics/flexgrid >/dev/null 2>&1)
status=0

# Adds a library that declares $1.
add() {
  printf 'pub module\n\nimport optics/flexgrid\n\n%s\n' "$1" >records/records.stet
  project=$(mktemp -d "$work/project.XXXXXX")
  head -n 1 "$package/package.stet" >"$project/package.stet"
  if ! (cd "$project" && stet add ../records operator/records) >log 2>&1; then
    echo "Couldn't add: $1"
    cat log
    status=1
  fi
}

marks='pub data Channel { centre: Int }
Channel is flexgrid.Plan { centre as :centre }'

add "$marks"

add 'pub fn describe(problem: flexgrid.Problem) -> Text { "{problem}" }'

add 'pub fn is_clean<T: flexgrid.Plan>(plan: T) -> Bool { flexgrid.check(plan).is_empty() }'

add "$marks
pub type Port = dark | lit(Channel) | patched(Box<Port>)
pub data Node { ports: Map<Text, Deque<Port?>>, spares: Set<Channel>, pair: [Channel; 2] }
pub fn is_clean(node: Node) -> Bool { flexgrid.check(node).is_empty() }"

exit $status
