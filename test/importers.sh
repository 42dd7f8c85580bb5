#!/bin/sh
# Adds the package to another program, as a user would. That program's release proves whatever it
# needs of the package again, and can fail where the package's own proofs pass.

set -eu
package=$PWD
work=$(mktemp -d)
trap 'rm -rf "$work"' EXIT

# Prints the README's code block in that language.
readme_block() { sed -n "/^\`\`\`$1\$/,/^\`\`\`\$/p" "$package/README.md" | sed '1d;$d'; }

stet new "$work/shop" tool empty
cd "$work/shop"
stet add "$package" shop/apportion

# The README's example can be released, and prints what the README says.
readme_block stet > src/main.stet
stet release
out/main > printed
readme_block text | diff - printed
