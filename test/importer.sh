#!/bin/sh
# Adds the package to a new program whose ids, fields and values are its own types, and releases it.
#
# That release mustn't have to prove anything. A `must` line would make it, and so would a `proved
# require` on any function that's marked `pub`.
set -eu

work=$(mktemp -d)
trap 'rm -rf "$work"' EXIT
mkdir -p "$work/ruleindex" "$work/app/src"
cp -R package.stet ruleindex.stet index "$work/ruleindex"
head -n 1 package.stet > "$work/app/package.stet"
cd "$work/app"

cat > src/main.stet <<'STET'
import json { Json }
import local/ruleindex { Clause, RuleIndex, Scalar, ScalarIndex }

data Ticket { queue: Text, number: u16 }

Ticket is Ordered

type Field = version | plugin(Text)
type Version = List<Int>

data Search is Json { clause: Clause<Field, Scalar> }

fn version_of(field: Field) -> Version? {
  if field is :version { [2, 10] } else { none }
}

fn main() {
  var index = RuleIndex<Ticket, Field, Version>.new()
  index.add(Ticket { queue: "web", number: 7 }, [:between(:version, [2, 9], [3])])
  index.add(Ticket { queue: "web", number: 8 }, [:at_least(:plugin("maps"), [1])])
  index.add(Ticket { queue: "web", number: 9 }, [:equals(:version, [2, 10])])
  index.add(Ticket { queue: "app", number: 8 }, [])
  index.add_any(
    Ticket { queue: "web", number: 5 },
    [[:present(:version)], []],
    exceptions: [[:present(:plugin("maps"))]],
  )
  index.add_any(Ticket { queue: "web", number: 6 }, [[]], exceptions: [[:at_most(:version, [3])]])
  index.remove(Ticket { queue: "web", number: 9 })
  found = index.matches(version_of).map(ticket => "{ticket.queue}-{ticket.number}")
  Console.print(found.join(" "))
  listed = index.matches_listed([:plugin("maps")], _ => [2, 10])
  Console.print(listed.map(ticket => "{ticket.queue}-{ticket.number}").join(" "))

  var alerts = ScalarIndex<u16, Field>.new()
  alerts.add(1, [:at_least(:version, Scalar.of_int(2))])
  alerts.add(2, [:at_least(:version, Scalar.of_text("2"))])
  Console.print("{alerts.matches(_ => Scalar.of_text("3"))}")
  Console.print("{alerts.matches_listed([:version, :version], _ => Scalar.of_int(3))}")

  saved = json.encode(Search { clause: [:at_least(:version, Scalar.of_int(2))] })
  Console.print("{saved} {json.decode<Search>(saved).clause}")
}
STET

stet add ../ruleindex local/ruleindex
stet release --no-tests > release.log 2>&1 || { cat release.log; exit 1; }
if grep '^Proved' release.log; then
  echo "the importer had to prove some of the package again"
  exit 1
fi

test "$(out/main)" = "app-8 web-5 web-7
app-8 web-6 web-8
[2]
[1]
"'{"clause":[{"at_least":["version",{"int":2}]}]} [at_least(version, 2)]'
