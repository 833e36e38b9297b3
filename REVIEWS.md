# Reviews

## 2027-01-07, at 5504409
**No bug was found:** no wrong answer, lost rule or panic. There are seven things below for the owner to decide.

### What was tried
All of it was from an importing program, which isn't committed.
- Random adds, duplicate adds and removals, with alternatives and exceptions, as the index grew and shrank three times. Both queries were compared with a scan, and their reads were counted. One run had 600,000 steps and 100,000 ids, and was repeated as a release.
- The same for 13 other sets of types, with `()`, Bools, optional and recursive field keys, Boxes, Frozens, arrays, lists, i128, Decimals, Moments, and Scalars with zero bytes or near the greatest Int.
- Fifteen awkward loads of about a million rules or conditions. They included nested, tied, descending and sliding ranges, wide ranges after narrow ones, one rule with a million alternatives or fields, keys that differ only in their high bits, and one rule replaced over and over. No step of a load took more than about 5 s.
- `Scalar.of_int` around each power of two from 2^52 up and at both ends of Int, queries from several tasks, README.md's examples and its times for `matches_listed`, and importers that have claims of their own.

README.md's examples, run in order, print "archive, db is down, page" where the last comment says "archive, db is down". The program is right.

### For the owner to decide
The first two weren't in README.md or NOTES.md. The rest are gaps that those name.

1. **An importer whose values are `List<Int>` can't release a claim about `add`.** With the function below, `stet release` fails after about 40 s, on two of this package's claims (index/window.stet:100 and index/windows.stet:37). So does `stet prove --thorough`. It releases without the claim. Such a claim also released with Scalar, Text, Decimal, tuple, record and `List<u8>` values, each time by proving about 200 of this package's claims again. README.md said that an importer doesn't prove the package again, and invited claims with no warning.
   ```stet
   fn subscribe(edit index: RuleIndex<Int, Text, List<Int>>, id: Int) {
     claim if succeeds { index.has(id) }

     index.add(id, [:at_least("version", [2, 9])])
   }
   ```
2. **A long text in an item is paid for again by each exception that lists more than eight values.** Take 10,000 rules, each with the alternative `[:present("level")]` and an exception that "message" is one of nine short texts. A query takes 0.5 ms with a message of 10 bytes, 100 ms with 100 KB, and 1 s with 1 MB. With eight texts in each list, it takes about 0.6 ms for all three. So whoever writes the events can slow a router.
3. **Removed rules hold on to long texts.** Among 100,000 short rules, adding and removing one with a new 100 KB text 5,000 times took peak memory from 22 to 560 MB.
4. **A field's room isn't given back.** After a million rules with a tag each were added and removed, the program still held 430 MB for its empty index. README.md says about 300.
5. **Leaving a field out of the list turns off the exceptions about it.** A rule for status at least 500, except on one host, matches that host's event if only status is listed. The ticket asks for that.
6. **`RuleIndex<Id, Field, Scalar>` builds with no warning, and there `:at_least` 100 matches "POA".**
7. **Queries pay for removed rules until the index is compacted.** Among a million rules, replacing one 333,000 times took a query that hits it from 0.03 to 9 µs.
