#!/bin/sh
# Releases programs that have a claim of their own about the index, and runs them.
#
# Such a release proves the package again, for the program's own types and functions. That takes
# minutes, so the gate doesn't run this. Run it from the package's folder.
set -eu

package=$(pwd)
work=$(mktemp -d)
trap 'rm -rf "$work"' EXIT
mkdir "$work/ruleindex"
cp -R package.stet ruleindex.stet index "$work/ruleindex"

# Takes a program's name and what it should print, and reads its source.
check() {
  mkdir -p "$work/$1/src"
  cd "$work/$1"
  head -n 1 "$package/package.stet" > package.stet
  cat > src/main.stet
  stet add ../ruleindex local/ruleindex > add.log 2>&1 || { cat add.log; exit 1; }
  stet release --no-tests > release.log 2>&1 || { cat release.log; exit 1; }
  printed=$(out/main)
  test "$printed" = "$2" || { echo "$1 printed $printed"; exit 1; }
  echo "$1: released"
}

check versions "[7] []" <<'STET'
import local/ruleindex { RuleIndex }

fn subscribe(edit index: RuleIndex<Int, Text, List<Int>>, id: Int) {
  claim if succeeds { index.has(id) }

  index.add(id, [:at_least("version", [2, 9])])
}

fn main() {
  var index = RuleIndex<Int, Text, List<Int>>.new()
  subscribe(edit index, 7)
  Console.print("{index.matches(_ => [2, 10])} {index.matches(_ => [2, 8])}")
}
STET

# Takes a program's name, what it should print, and a query. The rest is the same for each.
check_query() {
  check "$1" "$2" <<STET
import local/ruleindex { Scalar, ScalarIndex }

fn subscribe(edit index: ScalarIndex<Text, Text>, id: Text) {
  claim if succeeds { index.has(id) }

  index.add(id, [:present("a")])
}

fn main() {
  var index = ScalarIndex<Text, Text>.new()
  subscribe(edit index, "x")
  $3
}
STET
}

for query in 'matches(' 'matches_listed(["a"], '; do
  name=${query%%(*}
  check_query "${name}_counting" '["x"] 1' "var reads = 0
  found = index.${query}_ => {
    reads += 1
    Scalar.of_text(\"v\")
  })
  Console.print(\"{found} {reads}\")"

  check_query "${name}_clock" '["x"]' \
    "Console.print(\"{index.${query}_ => Scalar.of_int(Clock.now().ms()))}\")"

  check_query "${name}_taking" '["x"] 0' "var event = Map<Text, Scalar>()
  event[\"a\"] = Scalar.of_text(\"v\")
  found = index.${query}field => event.swap_remove(field))
  Console.print(\"{found} {event.size}\")"
done
