#!/bin/sh
# Releases relying.stet from outside the package, where a proof can fail though it passes inside.
# Run it after any change to a claim or a proof. With nothing cached, it takes over a minute.

set -eu
package=$(cd "$(dirname "$0")/.." && pwd)
work=$(mktemp -d)
trap 'rm -rf "$work"' EXIT

stet new "$work/shop" tool empty
cd "$work/shop"
stet add "$package" shop/apportion
sed 's|^import apportion|import shop/apportion|' "$package/slow/relying.stet" > src/main.stet
stet release
[ "$(out/main)" = "$(printf 'refund 667\nrefund -667')" ]
