#!/bin/sh
# Builds libraries on the package, as an operator who shares their records would, and adds each to
# an empty project. `stet add` proves the package's guards again there, and how well it does depends
# on what the library uses.
set -e

. test/support/projects.sh
enter_project_with_flexgrid
library=$PWD
status=0

# Adds a library that declares $1.
add() {
  printf 'pub module\n\nimport optics/flexgrid\n\n%s\n' "$1" >"$library/records.stet"
  enter_empty_project
  if ! quietly stet add "$library" operator/records; then
    echo "Couldn't add: $1"
    status=1
  fi
}

marks='pub data Channel { centre: Int }
Channel is flexgrid.Plan { centre as :centre }'

add "$marks"

add 'pub fn describe(problem: flexgrid.Problem) -> Text { "{problem}" }'

add 'pub fn is_clean<T: flexgrid.Plan>(plan: T) -> Bool { flexgrid.check(plan).is_empty() }'

add "$marks
pub type Port = dark | lit(Channel) | patched(Box<Port>)
pub data Node { ports: Map<Text, Deque<Port?>>, spares: Set<Channel>, pair: [Channel; 2] }
pub fn is_clean(node: Node) -> Bool { flexgrid.check(node).is_empty() }"

exit $status
