#!/bin/sh
# Checks that an importer is told just what README.md says about panics and loops.
set -eu

package=$PWD
scratch=$(mktemp -d)
trap 'rm -rf "$scratch"' EXIT
mkdir "$scratch/scopesets" "$scratch/project"

# With the package's `must` lines, `stet add` takes over a minute on an empty cache, and prints the
# same notice. So this adds a copy without them, and slow/importer.sh adds the package as it is.
cp -R ./*.stet src "$scratch/scopesets"
grep -v '^must ' scopesets.stet > "$scratch/scopesets/scopesets.stet"

cd "$scratch/project"
cp "$package/package.stet" .
stet add ../scopesets local/scopesets > notice 2>&1 || { cat notice; exit 1; }

told=$(sed -n 's/^`stet add` says that the package has "\([^"]*\)".*/\1/p' "$package/README.md")
if ! grep -qF "has $told." notice; then
  echo "README.md no longer explains what an importer is told:"
  cat notice
  exit 1
fi
