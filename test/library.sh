#!/bin/sh
# Builds a library on the package, as an operator who shares their records would, and adds that to
# an empty project. `stet add` proves the package's guards again there.
set -e

package=$PWD
project=$(mktemp -d)
trap 'rm -rf "$project"' EXIT
cd "$project"
mkdir records
head -n 1 "$package/package.stet" | tee package.stet >records/package.stet
(cd records && stet add "$package" optics/flexgrid >/dev/null)

cat >records/records.stet <<END
pub module

import optics/flexgrid { Plan }

pub data Channel { centre: Int }
Channel is Plan { centre as :centre }
END

stet add ./records operator/records >log 2>&1 || { cat log; exit 1; }
