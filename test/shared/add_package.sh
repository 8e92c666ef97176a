# For scripts to source, from the package's folder. It leaves them in a new, empty project, which is
# inside $scratch and is deleted when they exit.

package=$PWD
scratch=$(mktemp -d)
trap 'rm -rf "$scratch"' EXIT
mkdir "$scratch/project"
cp package.stet "$scratch/project"
cd "$scratch/project"

# Adds the package that's in the given folder, and checks that the importer is told just what
# README.md says about panics and loops.
add_package() {
  stet add "$1" local/scopesets > notice 2>&1 || { cat notice; exit 1; }

  told=$(sed -n 's/^`stet add` says that the package has "\([^"]*\)".*/\1/p' "$package/README.md")
  if ! grep -qF "has $told." notice; then
    echo "README.md no longer explains what an importer is told:"
    cat notice
    exit 1
  fi
}
