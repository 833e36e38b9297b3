# Reviews
The owner has since decided everything below. Items 1, 2 and 4 of the first review and 1 and 2 of the second were taken up, and the rest are settled as they stand.

## 2027-01-07, at 5504409
**No bug was found:** no wrong answer, lost rule or panic. There are seven things below for the owner to decide.

### What was tried
All of it was from an importing program, which isn't committed.
- Random adds, duplicate adds and removals, with alternatives and exceptions, as the index grew and shrank three times. Both queries were compared with a scan, and their reads were counted. One run had 600,000 steps and 100,000 ids, and was repeated as a release.
- The same for 13 other sets of types, with `()`, Bools, optional and recursive field keys, Boxes, Frozens, arrays, lists, i128, Decimals, Moments, and Scalars with zero bytes or near the greatest Int.
- Fifteen awkward loads of about a million rules or conditions. They included nested, tied, descending and sliding ranges, wide ranges after narrow ones, one rule with a million alternatives or fields, keys that differ only in their high bits, and one rule replaced over and over. No step of a load took more than about 5 s.
- `Scalar.of_int` around each power of two from 2^52 up and at both ends of Int, queries from several tasks, README.md's examples and its times for `matches_listed`, and importers that have claims of their own.

README.md's examples, run in order, print "archive, db is down, page" where the last comment says "archive, db is down". The program is right.

### For the owner to decide
The first two weren't in README.md or NOTES.md. The rest are gaps that those name.

1. **An importer whose values are `List<Int>` can't release a claim about `add`.** With the function below, `stet release` fails after about 40 s, on two of this package's claims (index/window.stet:100 and index/windows.stet:37). So does `stet prove --thorough`. It releases without the claim. Such a claim also released with Scalar, Text, Decimal, tuple, record and `List<u8>` values, each time by proving about 200 of this package's claims again. README.md said that an importer doesn't prove the package again, and invited claims with no warning.
   ```stet
   fn subscribe(edit index: RuleIndex<Int, Text, List<Int>>, id: Int) {
     claim if succeeds { index.has(id) }

     index.add(id, [:at_least("version", [2, 9])])
   }
   ```
2. **A long text in an item is paid for again by each exception that lists more than eight values.** Take 10,000 rules, each with the alternative `[:present("level")]` and an exception that "message" is one of nine short texts. A query takes 0.5 ms with a message of 10 bytes, 100 ms with 100 KB, and 1 s with 1 MB. With eight texts in each list, it takes about 0.6 ms for all three. So whoever writes the events can slow a router.
3. **Removed rules hold on to long texts.** Among 100,000 short rules, adding and removing one with a new 100 KB text 5,000 times took peak memory from 22 to 560 MB.
4. **A field's room isn't given back.** After a million rules with a tag each were added and removed, the program still held 430 MB for its empty index. README.md says about 300.
5. **Leaving a field out of the list turns off the exceptions about it.** A rule for status at least 500, except on one host, matches that host's event if only status is listed. The ticket asks for that.
6. **`RuleIndex<Id, Field, Scalar>` builds with no warning, and there `:at_least` 100 matches "POA".**
7. **Queries pay for removed rules until the index is compacted.** Among a million rules, replacing one 333,000 times took a query that hits it from 0.03 to 9 µs.

## 2027-01-07, at 26e2342
**No bug was found.** This review looked where the one above didn't. It adds five things for the owner to decide, and the seven above are still open.

### What was tried
None of the callers is committed. The gate passes on a clean clone.
- Both queries against a scan, for eight more sets of types: refined and distinct types, records with a `where`, Chars, Durations, the ends of u64 and i8, and Scalars as ids and fields. Clauses had up to 20 conditions. The index was copied and both copies were changed, and `value_of` itself queried it. Builds with `--no-avx512` and `--dev` passed too. One for aarch64 builds, but wasn't run.
- An index in a `const`, one that eight tasks add the same ids to and remove them from, and a `value_of` that waits or panics.
- A library for Python, checked against Python's exact comparison of Ints with floats for 200,000 steps, with infinities, both zeros and the least floats.
- 400 random histories of ranges on one field, each of five phases of 200,000 steps that differ in where ranges lie, how wide they are and which are removed. Every count of matches was right. The slowest phase took 13 µs a step, and the slowest step 0.6 s.
- Texts that share their first 4,000 bytes, turnover beside a list of a million values and after a million fields, and ten million narrow ranges, where a query took 6 µs.
- Importers with claims about `add`, `remove` and `matches_listed`, for six sets of types, which all release. So does one with `must only panic explicitly`. `stet prove deps` and `stet publish` pass.

### For the owner to decide
1. **An importer with a claim about `add` can't release if a `value_of` changes anything or uses a port, even with README.md's own types.** With the program below, `stet release` fails after about three minutes, on ten of this package's claims. It releases without the claim, or if the closure only returns a value. It also fails with `matches_listed`, with `field => event.swap_remove(field)`, and with a closure that reads the clock. README.md warns that such a release can fail, but only speaks of types, and here the claim isn't about the query.
   ```stet
   fn subscribe(edit index: ScalarIndex<Text, Text>, id: Text) {
     claim if succeeds { index.has(id) }

     index.add(id, [:present("a")])
   }

   fn main() {
     var index = ScalarIndex<Text, Text>.new()
     subscribe(edit index, "x")
     var reads = 0
     found = index.matches(_ => {
       reads += 1
       Scalar.of_text("v")
     })

     Console.print("{found} {reads}")
   }
   ```
2. **Rules of Scalars can't be saved or shown.** A Scalar can't be printed, written as JSON or turned back into its number or text. So `Saved is Json` is refused for a record that holds a `List<Condition<Text, Scalar>>`, though it's accepted with Int values. A site has to keep its saved searches in a second type of its own, and README.md doesn't say so.
3. **A program with `must not panic` can't use the package.** Its release is refused at `new`, `add`, `matches` and `remove`, with README.md's types. README.md calls it proved that `matches` and `remove` never panic, and only says that `stet add` warns and that the checks stay.
4. **Rules that only say what a field isn't are slower than a scan.** With 100,000 rules of the alternative `[]` and the exception that env is "test", an event that they all refuse takes 3 to 6 ms, about three times as long as testing each. A rule with 100,000 exceptions, each for one host and path, takes 6 to 9 ms for an event that meets none. README.md says that exceptions aren't indexed.
5. **`stet publish` takes about nine minutes, and prints nearly 500 `not-assumed` warnings.** It says that programs will still have to prove the claims that they rely on, so publishing isn't expected to help with 1 in either list.
