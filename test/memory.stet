// Runs the loads behind README.md's figures for memory, and checks their answers.
//
// To measure one, build this and give it "fields" or a number of wide ranges. It then waits for a
// few seconds with the index still in use, so that its memory can be read. For the figures with Int
// values, change Index.
import random
import ruleindex { Scalar, ScalarIndex }
import tasks

const field_count = 1_000_000
const narrow_count = 500_000

type Index = ScalarIndex<Int, Text>

// An empty index that once had a field for each of many rules.
fn emptied_of_fields() -> Index {
  var index = Index.new()
  for n in 0..field_count { index.add(n, [:present("tag:{n}")]) }
  for n in 0..field_count { index.remove(n) }

  if index.matches(_ => Scalar.of_int(1)) != [] { panic("a removed rule matched") }
  index
}

// Narrow ranges in a shuffled order, and then some that each span nearly all of those.
fn with_wide_ranges(wide_count: Int) -> Index {
  var index = Index.new(), rng = random.new(1), order = List.filled_by(narrow_count, n => n)
  rng.shuffle(edit order)
  for n in order { add_range(edit index, n, 10 * n, 10 * n + 5) }

  start = Clock.monotonic()
  for k in 0..wide_count {
    add_range(edit index, narrow_count + k, k, 10 * narrow_count - k)
  }

  Console.print("{wide_count} wide ranges took {Clock.monotonic() - start}")

  expected = [250_000] + List.filled_by(wide_count, k => narrow_count + k)
  if index.matches(_ => Scalar.of_int(2_500_003)) != expected { panic("a range was misread") }
  index
}

fn add_range(edit index: Index, id: Int, low: Int, high: Int) {
  index.add(id, [:between("x", Scalar.of_int(low), Scalar.of_int(high))])
}

fn main() {
  [load] = Env.args() else {
    _ = emptied_of_fields()
    for wide_count in [0, 1000, 5000] { _ = with_wide_ranges(wide_count) }
    return
  }

  index = if load == "fields" {
    emptied_of_fields()
  } else {
    with_wide_ranges(load.to_int() else panic("give \"fields\" or a number of wide ranges"))
  }

  Log.line("waiting")
  _ = tasks.sleep(5s)
  Console.print("{index.size()} rules")
}
