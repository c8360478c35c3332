#!/bin/sh
# Adds the package to a new project, as a user would. Nothing may be warned of, and the README's
# examples have to be released and print what they say, beside copies of the user's own types.
set -eu
package=$(pwd)
scratch=$(mktemp -d)
trap 'rm -rf "$scratch"' EXIT

stet new "$scratch/user" tool empty
cd "$scratch/user"
stet add "$package" local/layouts > ../added 2>&1 || { cat ../added; exit 1; }
if grep -i 'panic\|guard\|terminate\|not proved' ../added; then exit 1; fi

example() {
  awk -v wanted="$1" '/^```/ { inside = /stet/ && ++seen == wanted; next } inside' \
    "$package/README.md"
}

run() {
  stet release
  out/main >> ../printed
}

for number in 1 2 3 5; do
  example "$number" > src/main.stet
  run
done

# The fourth example is only a function, so it needs a program around it.
cat > src/main.stet <<'END'
import local/layouts

fn main() {
  turned = layouts.row_major([2, 2]).transposed()
  words: List<Text> = ["a", "b", "c", "d"]
  Console.print("{turned.gather(words)} {turned.gather([0.5, 1.5, 2.5, 3.5])}")

  var frames: List<List<Int>> = [[1, 2, 3], [4, 5, 6]]
  alternate(layouts.row_major([3]), layouts.CopyBox { from: [0], to: [1], shape: [2] }, edit frames)
  Console.print("{frames}")
}

END
example 4 >> src/main.stet
run

diff - ../printed <<'END'
(2,2):(4,1)+6
10
ghkl
2:5+6
2 from 6 to 0
2 from 10 to 2
.ab.
.cd.
aabc.
["a", "c", "b", "d"] [0.5, 2.5, 1.5, 3.5]
[[1, 4, 1], [4, 1, 4]]
END
