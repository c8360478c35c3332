#!/bin/sh
# A user who writes `must not panic` has the package's claims proved again in their own release,
# with an empty cache and without proofs/found, which `stet add` doesn't copy. That has to pass,
# whichever of the package's functions they call.
set -eu
package=$(pwd)
scratch=$(mktemp -d)
trap 'rm -rf "$scratch"' EXIT
export STET_CACHE="$scratch/cache"

stet new "$scratch/user" tool empty
cd "$scratch/user"

cat > src/main.stet <<'END'
must not panic

import local/layouts { CopyBox, Layout, column_major, nest, parse, row_major }

data Pixel { red: u8, green: u8 }

fn main() {
  Console.print("{column_major([2, 3]).inverse()}")

  a = parse("(4,4):(4,1)")
  b = row_major([2, 2])
  Console.print("{Layout.new([2], [3])} {nest([a, b])} {a.starting_at(3)}")
  Console.print("{a.rank()} {a.shape()} {a.axis(0)} {a.is_contiguous()}")
  Console.print("{a.at([1, 2])} {a.offset(7)} {a.index_of(3) else -1}")
  Console.print("{a.slice(0, 0, 2)} {a.select(0, 1)} {a.flipped(0)}")
  Console.print("{a.transposed()} {a.permuted([1, 0])} {a.compose(b)}")
  Console.print("{a.grouped(0, 2)} {a.flattened()} {a.merged()} {a.merged_within_axes()}")
  Console.print("{a.tiled([2, 2])} {a.divided(b)} {a.complement(32)}")
  Console.print("{a.repeated(b)} {a.blocked(b)} {a.interleaved(b)}")
  Console.print("{a.reshape([16]) is :free(_)}")
  Console.print("{b.gather(List.filled(4, Pixel { red: 1, green: 2 }))}")
  for run in a.runs() { Console.print("{run}") }

  box = CopyBox { from: [0, 0], to: [1, 2], shape: [2, 2] }
  for move in b.moves_to(b.transposed()) { Console.print("{move}") }
  for move in b.box_moves_to(a, box) { Console.print("{move}") }
  var canvas = List.filled(16, Pixel { red: 0, green: 0 })
  b.copy_box_to(a, box, List.filled(4, Pixel { red: 1, green: 2 }), edit canvas)
  var words: List<Str> = ["", "", "", ""]
  b.copy_to(b.transposed(), "a b c d".words().list(), edit words)
  a.copy_box_within(box, edit canvas)
  b.copy_box_within(CopyBox { from: [1, 0], to: [0, 0], shape: [1, 2] }, edit words)
  Console.print("{a.is_safe_to_write()} {canvas} {words}")
}
END

# A function that's added to the package has to be called above.
public=$(grep -l '^pub module\|^part of layouts' "$package"/*.stet "$package"/src/*.stet |
  while read -r file; do sed -n 's/^pub fn \(Layout\.\)\{0,1\}\([a-z_]*\).*/\2/p' "$file"; done)
test -n "$public"
for name in $public; do
  grep -q "[^a-z_]$name(" src/main.stet || { echo "the user doesn't call $name"; exit 1; }
done

stet add "$package" local/layouts
stet release
out/main > ../printed
test "$(head -n 1 ../printed)" = "(3,2):(1,3)"
