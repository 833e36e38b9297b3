# ruleindex
This is a Stet package for reverse search. It stores many rules, and finds those that an item satisfies, without testing each one. A property site can use it to find the saved searches that a new listing meets, and a log router to find the alerts that an event triggers.

Its answers are proved to be those of testing every rule in turn, for an index and an item like those in the example below. Its speed, its memory and its saved form are only tested. [What's proved, and what's tested](#whats-proved-and-whats-tested) has the details, and [Limits](#limits) says where the package doesn't suit.

## Getting started
Add the package to your project with `stet add PATH/TO/THIS/FOLDER local/ruleindex`. Then put this program in src/main.stet, and run it with `stet run src/main.stet`. It adds three alerts, and prints the two that an event triggers. Each example on this page is a whole program, and the comment after a `Console.print` shows what it prints.

```stet
import local/ruleindex { Scalar, ScalarIndex }

fn main() {
  // The types are those of your rule ids and your field keys.
  var alerts = ScalarIndex<Text, Text>.new()
  alerts.add("archive", [])
  alerts.add("slow", [:greater_than("seconds", Scalar.of_int(2))])
  alerts.add("shop is down", [
    :equals("service", Scalar.of_text("shop")),
    :between("status", Scalar.of_int(500), Scalar.of_int(599)),
  ])

  var event = Map<Text, Scalar>()
  event["service"] = Scalar.of_text("shop")
  event["status"] = Scalar.of_int(503)
  triggered = alerts.matches(field => event.get(field))
  Console.print(triggered.join(", "))  // archive, shop is down
}
```

A larger example is demo/main.stet, which is a property site whose items are records. To try it, run `stet run demo/main.stet` in this folder. To check the package itself, run `stet prove --thorough` and then `stet test --thorough --scripts`.

## Calls
An index has these methods.

| Call | What it does |
|-|-|
| `add(id, conditions)` | Adds a rule. If the id is in use, it fails with `DuplicateId` and changes nothing. |
| `add_any(id, alternatives, exceptions)` | Does the same for a rule with alternatives and exceptions. The exceptions can be left out. |
| `remove(id)` | Removes a rule, and returns whether there was one. |
| `matches(value_of)` | Returns the ids of the rules that an item satisfies, in ascending order. |
| `matches_listed(fields, value_of)` | Does the same for an item that has only the listed fields. |
| `has(id)`, `size()` | Say whether a rule is there, and how many are. |

`value_of` returns the item's value for a field, or `none` if the item lacks it. `matches` calls it once for each field that `add`'s conditions or any alternative names, and at most once for each that only exceptions do, in no particular order. It can't fail, so parse the item first.

## Conditions
A condition tests one field of an item.

| Condition | The item's value is |
|-|-|
| `:equals(field, x)` | x |
| `:one_of(field, [x, y])` | in the list |
| `:at_least(field, x)`, `:greater_than(field, x)` | ≥ x, > x |
| `:at_most(field, x)`, `:less_than(field, x)` | ≤ x, < x |
| `:between(field, x, y)` | ≥ x and ≤ y |
| `:present(field)` | anything, of any kind |

All of the conditions that `add` is given must hold, and several may be on one field, so a half-open range is an `:at_least` and a `:less_than`. A field has one value or none. A missing field fails its conditions, and an empty rule matches everything.

## Alternatives and exceptions
A *clause* is a list of conditions that must all hold. `add_any` adds one rule with any number of clauses as alternatives, and any number as exceptions. It matches if at least one alternative holds and no exception does.

This alert is for a status of at least 500 or seconds over 2, except on three canary hosts or two health paths:

```stet
import local/ruleindex { Scalar, ScalarIndex }

fn main() {
  var alerts = ScalarIndex<Text, Text>.new()
  alerts.add_any(
    "page",
    [[:at_least("status", Scalar.of_int(500))], [:greater_than("seconds", Scalar.of_int(2))]],
    exceptions: [
      [:one_of("host", [Scalar.of_text("c1"), Scalar.of_text("c2"), Scalar.of_text("c3")])],
      [:one_of("path", [Scalar.of_text("/health"), Scalar.of_text("/ready")])],
    ],
  )

  var event = Map<Text, Scalar>()
  event["status"] = Scalar.of_int(503)
  Console.print("{alerts.matches(field => event.get(field))}")  // ["page"]
  event["host"] = Scalar.of_text("c2")
  Console.print("{alerts.matches(field => event.get(field))}")  // []
}
```

- It's one rule, so its id comes back once, it counts once, and one removal takes it all away. A rule from `add` is one alternative with no exceptions.
- A condition means the same in every clause, and those in different clauses never combine. So an event with no host isn't stopped by the exception about hosts.
- An empty clause holds for every item. A rule with no alternatives, or with an empty exception, is accepted and never matches.

To say what a field isn't, use an exception:

| To say | Exception | If a missing field should match | If it shouldn't |
|-|-|-|-|
| is not x | `[:equals(field, x)]` | The alternative is `[]` | The alternative is `[:present(field)]` |
| is none of x and y | `[:one_of(field, [x, y])]` | The alternative is `[]` | The alternative is `[:present(field)]` |
| is absent | `[:present(field)]` | The alternative is `[]` | That's "is present", which needs no exception |

So "env is there, and is not test" is `add_any(id, [[:present("env")]], exceptions: [[:equals("env", Scalar.of_text("test"))]])`. Put the rule's other conditions in its alternatives, if it has any. An empty alternative holds for every item, so every query then tests that rule's exceptions. An exception applies to all of a rule's alternatives.

## Listing an item's fields
`matches` asks for every field that an alternative names. If those are many, as when each tag has a field of its own, and you know which the item has, give that list to `matches_listed`:

```stet
import local/ruleindex { Scalar, ScalarIndex }

fn main() {
  var alerts = ScalarIndex<Text, Text>.new()
  alerts.add("db is down", [:present("tag:db"), :at_least("status", Scalar.of_int(500))])
  alerts.add("shop is down", [:present("tag:shop"), :at_least("status", Scalar.of_int(500))])

  var event = Map<Text, Scalar>()
  event["status"] = Scalar.of_int(503)
  event["tag:db"] = Scalar.of_int(1)
  event["tag:shop"] = Scalar.of_int(1)
  tagged = alerts.matches_listed(["status", "tag:db"], field => event.get(field))
  Console.print(tagged.join(", "))  // db is down
}
```

- A field that isn't listed is never read, and is missing in alternatives and exceptions alike, even if `value_of` has a value for it. That's why "shop is down" doesn't match here. So list the fields that your exceptions are about too, or they won't silence anything.
- A listed field that `value_of` has no value for is missing too.
- The list may be empty or in any order, and may have repeats, or fields that no rule names. A listed field is read just as `matches` would read it, so never twice.

It's the quicker query when an item has only a small share of the fields in use. [The cost of listing fields](#the-cost-of-listing-fields) compares the two.

## Types
A field key can be anything that can key a Map. Ids and values have to be ordered too, as Int, Text, a Decimal, a tuple or an `Ordered` record is.

One index has one type of value, and `RuleIndex<Id, Field, Value>.new()` makes one for any such type. For floats, or to mix numbers and text, use `ScalarIndex<Id, Field>.new()`, which has the same calls. Its values are `Scalar`s, made with `of_int`, `of_float` and `of_text`.
- Ints and floats compare exactly, so 3 equals 3.0. `of_float` returns `none` for NaN.
- Text compares by its bytes, and sorts after every number.
- A Scalar is of one of two kinds, number or text. The infinities are numbers, the empty text is text, and a text is never read as a number.
- A range only holds for a value of the same kind as each of its ends. So `:at_least` 100 matches neither "POA" nor "200", and `:less_than` "m" matches no number.
- A `:between` with an end of each kind never matches, and nor does a clause with ranges of both kinds on one field. A `:one_of` may mix kinds.
- `is_number()` and `is_text()` say which kind a Scalar is.
- `as_text()` gives back its text, `as_int()` its whole number if it's exactly one that fits in an Int, and `as_float()` its float if it's exactly one. Otherwise they return `none`, and never round. So 3 and 3.0 each give both numbers, 2.5 only a float, and 9007199254740993 only an Int.
- A text prints as itself, a number that gives back an Int as that, and any other as its float does. A condition prints as `at_least(beds, 3)`, so a clause can be printed too.

**`RuleIndex<Id, Field, Scalar>` still builds, and keeps the plain order.** There `:at_least` 100 does match "POA". To keep ranges to their kind, change that type to `ScalarIndex<Id, Field>`.

## Saving rules
Scalars, and conditions and clauses of them, can be written as JSON and read again, alone or in a record of yours. The index doesn't give its rules back, so save the clauses that you add.

```stet
import json
import local/ruleindex { Clause, Scalar, ScalarIndex }

fn main() {
  clause: Clause<Text, Scalar> = [:at_least("beds", Scalar.of_int(3)), :present("garden")]
  saved = json.encode(clause)
  Console.print(saved)  // [{"at_least":["beds",{"int":3}]},{"present":"garden"}]

  var searches = ScalarIndex<Text, Text>.new()
  searches.add("family home", json.decode<Clause<Text, Scalar>>(saved))
  Console.print("{searches.size()}")  // 1
}
```

| Value | Its JSON |
|-|-|
| A whole number that fits in an Int, even if it was made from a float | `{"int":3}` |
| Any other finite number | `{"float":2.5}` |
| An infinity | `{"infinity":"positive"}` or `{"infinity":"negative"}` |
| A text | `{"text":"3"}` |
| A condition | Its name and its arguments, as in `{"between":["price",{"int":1},{"int":9}]}`, `{"one_of":["town",[{"text":"York"}]]}` or `{"present":"garden"}` |
| A clause | A list of conditions |

Every value comes back equal and of its own kind, and equal values are written alike. Reading fails on anything else, such as `true`, `null`, a bare `3` or a NaN. JavaScript's `JSON.parse` rounds an int past 2^53, so don't pass saved rules through that.

## What's proved, and what's tested
These are proved of the example's `ScalarIndex<Text, Text>`, for any history of adds and removals:
- **`matches` returns exactly the rules that testing each in turn would find,** each once and in ascending order, even if a clause has several conditions on one field.
- **`matches_listed` returns what `matches` would for an item that has only the listed fields,** whatever the list's order and repeats, and it never calls `value_of` for any other field.
- **A rule never matches when one of its exceptions holds.** Otherwise it matches if any of its alternatives holds, and not if none does. The order and the repeats of its clauses never matter.
- **A range of numbers never holds for a text, and a range of texts never holds for a number.** `of_int` and `of_float` only make numbers, and `of_text` only texts.
- A missing field fails its conditions, in an exception too, and an empty rule matches everything.
- Two indexes that hold the same rules give the same answers. So insertion order never matters, and adding a new rule and then removing it restores every answer.
- A removed rule never matches, and adding or removing one rule never changes whether another does. A rule that takes over an id gets none of the old one's exceptions.
- `has` is true of just the ids that were added and haven't been removed since. `size` goes up or down by one with each of those.
- `add` and `add_any` only refuse an id that's in use, and then change nothing. `remove` says whether the id was there.
- `matches`, `matches_listed`, `add`, `add_any` and `remove` always end, and never panic, except that an add may once the index has four billion rules, alternatives or fields, counting removed rules that still hold room. Running out of memory isn't covered.
- Scalars compare as the Ints, floats and texts that they're made from, and numbers come before text. An Int and a float compare by their exact values.
- **A Scalar never rounds what it gives back,** and gives no text for a number and no number for a text. One that's made from a text or a float always gives that back. That one made from an Int always does is only tested.

The proofs have these limits:
- Other types of id, field and value run the same code, and it isn't proved for all of them. For a `RuleIndex<Text, Text, Scalar>`, `matches` is proved to find exactly the rules that hold in the plain order. For a `RuleIndex<Int, Text, List<Int>>`, a rule that was just added is proved to match exactly when its conditions hold.
- The proofs of which rules match take `value_of` to be a lookup in a Map (proved.stet), so they don't cover one that panics or never returns. For one that changes things or uses a port, they only show that the ids are in ascending order, each once. They also assume that comparing two ids returns, in the two places where sorted ids are merged.
- `stet add` doesn't use these proofs, so it still warns of about 120 checks that could panic and two loops that may not end. The checks stay in your build.
- `Scalar.of_int` checks on every call that an Int is within 512 of its nearest float. That it never panics is only tested.

These are only tested:
- **All costs.** The tests check that:
  - a narrow query is far quicker than a scan;
  - many kinds of query take about as long among a million rules that miss as among a thousand, even if those are ranges of the other kind or have exceptions;
  - a list of 100,000 values in an exception doesn't slow a query;
  - a long value is paid for about once, whatever conditions the rules have;
  - three listed fields take about as long among 100,000 as among a hundred, and a longer list's time follows its length;
  - an add's time follows the sum of its clauses' sizes;
  - memory and compaction follow the number of clauses, conditions and `:one_of` values, as long and short rules come and go.
- `value_of` is called once for each field that an alternative names. For any other field it's called once at most, and only for an exception of a rule that has an alternative that holds. For `matches_listed`, that goes for the listed fields.
- Scalars and conditions print as described, and come back equal from JSON, so a saved rule matches what it did. Reading refuses what isn't in that form.
- A program with types of its own, and no claims about the index, can release the package without proving anything (test/importer.sh). One with a claim about `add` can release it too, with lists as values or a `value_of` that changes things (slow/claims.sh).

The tests in tests/ and test/ also compare answers with a plain scan, on generated rules and on large loads, and run this page's examples.

### Claims of your own
`rule_of(id)` gives any rule's clauses, so use it in a claim about every rule. `conditions_of(id)` is none unless the rule has one alternative and no exceptions.

**A claim that relies on this package's claims has your release prove those again, for your types, and that can fail.** The first time takes about a minute. It has passed with Int, Text, Decimal, tuple, record, list, array and Scalar values.

Your `value_of` may change things or use a port, as when it counts its reads, reads the clock or takes the field out of the event. The claims about which rules match only cover one that does neither, so have one that only returns a value wherever your claim is about an answer. One that may panic can make the release take minutes, and one that always panics fails it.

## Limits
- **A program with `must not panic` can't use the package.** Its release is refused, because the checks that could panic stay in your build, and an add can run out of room.
- **Many rules that only say what a field isn't are slow.** An empty alternative holds for every item, so every query tests those rules' exceptions. With 100,000 such rules, a query was measured at 3 to 6 ms.
- A query pays for the conditions that it hits, so broad conditions are slower than narrow ones.
- Removed rules with long texts, very many fields, and wide ranges among many narrow ones can each take a lot of memory. [Memory](#memory) has the figures.

## How it works, and what it costs
An alternative's conditions on each field are merged into one set of values or one range. Each field has a posting list for every value in those sets, and one for `:present`. For its ranges, the order is cut into windows, each with a posting list of the ranges that reach into it and a record of those that end inside it. A query counts the hits for each alternative, and finds the rules that have one that was hit on all of its fields. Exceptions aren't indexed. Only those rules' exceptions are tested, each once at most, and a list of more than eight values is kept sorted and searched by halves. An item's value is only hashed once, and is otherwise compared with the rules' own values, so a long one isn't paid for again by each rule whose values are short. Testing an exception's list takes under 0.1 µs for nine texts, and up to about 0.8 µs for 100 and 1 µs for 1,000.

A crowded posting list is a bitmap, and those are counted 512 rules at a time. Ids are ranked ahead of time, so a query mostly sorts small integers. A removed rule stops matching at once, and leaves the posting lists when the index is next compacted. That waits until the removed rules' clauses, conditions and `:one_of` values are a large share of the index.

### Time
These times are for the three loads in test/load.stet, on one core of a shared server, where they varied by up to 2x:

| Load | Add | Query | Remove | Peak memory |
|-|-:|-:|-:|-:|
| 500,000 saved searches, with about 1,200 matches for a listing | 0.9 µs | 90 µs | 0.3 µs | 83 MB |
| 100,000 alerts, with about 28 matches for an event | 0.6 µs | 3 µs | 0.2 µs | 19 MB |
| 100,000 alerts like "page" above, each for one service, with about 37 matches for an event | 1.6 µs | 30 µs | 1.6 µs | 90 MB |

Those are means. Now and then an add or a removal ranks ids or compacts the index, which takes time in proportion to its size. With 500,000 searches, the slowest add took 20 ms while the index was built, and 150 ms while its rules turned over.

A query pays for its hits, for the exceptions of the rules that have an alternative that holds, for copying the ids that it returns, and for a call of `value_of` on each field that an alternative names, even one that the item lacks. With 100,000 fields in use, those calls took 0.4 ms, which is what `matches_listed` saves. These times are for a million rules of three conditions each, from test/large.stet:

| The share of conditions that an item hits | Query | Testing every rule |
|-|-:|-:|
| About 1 in 70,000 | 0.003 ms | 10 ms |
| About 1 in 70 | 0.04 ms | 11 ms |
| About 1 in 4 | 0.65 ms | 17 ms |

Even with a handful of rules a query takes 0.1 to 0.3 µs, so there it's quicker to test each one.

### The cost of listing fields
`matches_listed` pays for the length of the list, in place of a lookup for every field in use. Its other costs are those of `matches`. These times are for rules that each have a tag of their own, with Text keys and an event that's a Map of three tags:

| Fields in use | `matches` | `matches_listed` |
|-:|-:|-:|
| 3 | 0.13 µs | 0.2 µs |
| 100 | 0.7 µs | 0.3 µs |
| 100,000 | 400 µs | 0.3 µs |
| 1,000,000 | 4,000 µs | 0.3 µs |

**It's the better query when an item has only a small share of the fields in use,** under about one in thirty. Otherwise use `matches`, since a field in the list costs 0.05 to 0.25 µs, and asking a Map for one that it lacks only about 0.005 µs. Listing all 100,000 took 13 ms.

### Memory
Memory mostly follows the number of clauses, conditions and `:one_of` values. These loads are known to take much more:
- **A text's length doesn't count towards compaction,** so removed rules can hold on to long texts. Among 100,000 short rules, adding and removing one more on the same field 5,000 times, with a different text of 100,000 bytes each time, took peak memory from 22 to 501 MB. Cap the length of texts that come from strangers.
- **A field's room is reused, and isn't given back.** A field that no alternative names any more leaves about 500 bytes, which the next new field takes over. So a ScalarIndex that once had a million fields kept about 550 MB when it was emptied.
- **Wide ranges among many narrow ones are costly,** since each is posted in every window that it crosses, until those are merged. Among 500,000 narrow ranges on one field, each of the first 1,000 very wide ones took about 100 KB, and 0.5 ms to add.

These are a whole program's figures for those last two, from test/memory.stet, with Int ids and Text fields:

| Load | Scalar values | Int values |
|-|-:|-:|
| A million rules with a field each, at the peak | 589 MB | 510 MB |
| Just after all of those were removed | 556 MB | 476 MB |
| The same, three idle seconds later | 442 MB | 363 MB |
| 500,000 narrow ranges in a shuffled order, at the peak | 146 MB | 80 MB |
| Those and then 1,000 wide ones, at the peak | 251 MB | 183 MB |
| Those and then 5,000 wide ones, at the peak | 280 MB | 242 MB |
| Those and then 100,000 wide ones, at the peak | 295 MB | 256 MB |

They vary with the program and the order of its adds, so leave room. One user's peak went from 116 MB to 218 MB with 1,000 wide ranges, and to 374 MB with 5,000.
