#!/bin/sh
# The proof that a source never repeats a mark relies on the compiler to refuse a copied source or a
# forged mark. No claim or test can hold code that doesn't compile, so this script tries it.
set -eu

mkdir -p tmp
folder=$(mktemp -d tmp/misuse_XXXXXX)
trap 'rm -r "$folder"' EXIT

# Checks a user's program that has the given line in it.
check() {
  cat > "$folder/user.stet" <<END
import scopesets

fn main() {
  var source = scopesets.MarkSource.new()
  $1
  Console.print("{source.fresh()}")
}
END
  stet check "$folder/user.stet" > "$folder/report" 2>&1
}

complain() {
  echo "$1"
  cat "$folder/report"
  exit 1
}

# Takes the error to expect, and the line that should cause it.
expect_refused() {
  if check "$2"; then complain "This was accepted: $2"; fi
  grep -q "$1" "$folder/report" || complain "This wasn't refused with '$1': $2"
}

check 'Console.print("{source.fresh()}")' || complain "A fair use was refused."
expect_refused unmet-trait 'var twin = copy source; Console.print("{twin.fresh()}")'
expect_refused use-after-move 'var twins = [source]; Console.print("{twins[0].fresh()}")'
expect_refused private-field 'source.issued = 0'
expect_refused private-field 'Console.print("{scopesets.Mark { number: 1 }}")'
