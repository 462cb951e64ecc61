#!/bin/sh
# Releases and runs a program that must not panic, as a user of the package would.
set -eu

package=$PWD
scratch=$(mktemp -d)
trap 'rm -rf "$scratch"' EXIT

stet new "$scratch/parser" tool empty
cd "$scratch/parser"
stet add "$package" local/gaparena

cat > src/main.stet <<'END'
must not panic

import local/gaparena { Arena }

fn main() {
  var arena = Arena(8192)
  mark = arena.try_mark()
  stored = arena.store("x")
  arena.roll_back(mark)
  arena.drop_mark(mark)
  Console.print("x was at {stored.offset}, and {arena.report().untouched} are untouched")
  arena.roll_back(mark) catch refusal { Console.print("{refusal}") }

  room = arena.allocate(2000)
  word = arena.trim(room, 5)
  Console.print("{word.size} bytes at {word.offset}, and {arena.report().untouched} untouched")
}
END

# `stet add` leaves proofs/ behind, so a release on a new machine has to find each proof again. This
# machine's cache would hide one that can't be found.
STET_CACHE="$scratch/cache" stet release -o out/parser
out/parser > printed
diff - printed <<'END'
x was at 8, and 8192 are untouched
the mark has ended
5 bytes at 8, and 8179 untouched
END
