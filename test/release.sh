#!/bin/sh
# Releases games that import the package, each from a project of its own. A release in this folder
# doesn't show that they can be, since a game's release checks the package again, for its own ids.
# The files in games/ end in .in so that `stet prove` doesn't take them for part of the package.
set -eu

package=$PWD
work=$(mktemp -d)
trap 'rm -rf "$work"' EXIT

# Makes the program on standard input into the project $1, releases it, and runs the release.
release() (
  cd "$work"
  stet new "$1" tool empty >&2
  cd "$1"
  cat > src/main.stet
  stet add "$package" local/targetlock >&2
  stet release > log 2>&1 || { cat log; exit 1; }

  # A claim that the game has to prove may be too hard with another game's ids.
  if grep '^Proved .* claim' log; then exit 1; fi
  out/main > "$work/$1.out"
)

sed -n '/^```stet$/,/^```$/p' README.md | grep -v '^```' | release example
sed -n '/^It prints:$/,/^[^ ]/s/^    //p' README.md | diff - "$work/example.out"

sed 's|^import targetlock |import local/targetlock |' demo/main.stet | release demo
sed -n '/"""$/,/"""$/p' demo/main.tests | sed -n '/"""/!s/^    //p' | diff - "$work/demo.out"

release every_call < test/games/every_call.stet.in
diff - "$work/every_call.out" <<END
found: 1
display: 1
press: 1
locked: 1
released: 1
locked: 1
flicked: 2
cycled: 1
switched_kind: 3
target: 3
END

release other_ids < test/games/other_ids.stet.in
printf '%s: true\n' optional record variant tuple | diff - "$work/other_ids.out"
