#!/bin/sh
# Checks that an importer is told just what README.md says about panics and loops.
set -eu

. test/shared/add_package.sh

# With the package's `must` lines, `stet add` takes over a minute on an empty cache, and prints the
# same notice. So this adds a copy without them, and slow/importer.sh adds the package as it is.
copy=$scratch/scopesets
mkdir "$copy"
cp -R "$package"/*.stet "$package/src" "$copy"
grep -v '^must ' "$package/scopesets.stet" > "$copy/scopesets.stet"
add_package "$copy"
