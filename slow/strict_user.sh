#!/bin/sh
# A user who writes `must not panic` has the package's claims proved again in their own release,
# with an empty cache and without proofs/found, which `stet add` doesn't copy. That has to pass.
set -eu
package=$(pwd)
scratch=$(mktemp -d)
trap 'rm -rf "$scratch"' EXIT
export STET_CACHE="$scratch/cache"

stet new "$scratch/user" tool empty
cd "$scratch/user"
stet add "$package" local/layouts

cat > src/main.stet <<'END'
must not panic

import local/layouts

fn main() {
  Console.print("{layouts.column_major([2, 3]).inverse()}")
}
END

stet release
test "$(out/main)" = "(3,2):(1,3)"
