#!/bin/sh
# Adds the package to another program, as a user would, and releases that. slow/relying.sh does the
# same for a program that has claims of its own.

set -eu
package=$PWD
work=$(mktemp -d)
trap 'rm -rf "$work"' EXIT

# Prints the README's code block in that language.
readme_block() { sed -n "/^\`\`\`$1\$/,/^\`\`\`\$/p" "$package/README.md" | sed '1d;$d'; }

# A program that claims nothing shouldn't have to wait for the package's proofs.
release_without_proofs() {
  stet release > report 2>&1 || { cat report; exit 1; }
  if grep '^Proved' report; then
    echo "a program with no claims had to prove the package's"
    exit 1
  fi
}

stet new "$work/shop" tool empty
cd "$work/shop"
stet add "$package" shop/apportion

# The README's example prints what the README says.
readme_block stet > src/main.stet
stet accept
release_without_proofs
out/main > printed
readme_block text | diff - printed

# The demo can be released too.
sed 's|^import apportion|import shop/apportion|' "$package/demo/main.stet" > src/main.stet
stet accept
release_without_proofs
out/main
