# Notes

## Open questions about the spec
**Is an exception that lists 100 or more texts "ordinary", so that it has to keep the speed of a hash?** It's taken not to be. Such a list is searched, so that a long value isn't hashed for each rule. For a short value that's up to four or five times slower than a Set, and adding the list is up to three times slower. One table of all the listed values would spare the query, but in a trial it made adding distinct values three times slower, and removing them twenty times.

## Rules that must always hold
A clause is a list of conditions that must all hold. A rule has alternatives and exceptions, which are clauses, and one that's added by `add` has one alternative and no exceptions.

1. I get exactly the rules that testing each one in turn would give me, each once, even if a clause has several conditions on one field.
2. A clause that has a condition on a field never holds for an item that lacks that field.
3. A clause with no conditions holds for every item.
4. The order in which I added my rules never changes an answer, and nor do the order or the repeats of a rule's clauses.
5. If I add a new rule and then remove it, every answer is what it was before.
6. A query doesn't pay for the rules whose conditions it misses, and that includes the ranges that it misses by being of the other kind. It pays for the conditions that it hits, and for one lookup in each field that any alternative names, whether or not the item has that field. A query that lists its fields pays for the length of its list in place of those lookups.
7. A call always ends, and only panics if the index has no room for another rule, alternative or field.
8. In a `ScalarIndex`, a range of numbers never holds for a text, and a range of texts never holds for a number.
9. I never hear of a rule when one of its exceptions holds. Otherwise I hear of it exactly once if any of its alternatives holds, and not at all if none does.
10. One rule's exceptions never silence another rule, even one that's later added under the same id.
11. A query doesn't pay for the exceptions of rules whose alternatives it misses. It tests each of the others once at most, and never goes through a long list of values.
12. A query reads no field twice, and none that no rule names, whatever it lists.
13. A query that lists its fields answers as the other query would for an item that has only those. The order and the repeats of the list never change an answer.
14. A field that I don't list is never read, and counts as missing, in alternatives and exceptions alike.
15. The fields that I don't list don't slow my query, however many are in use.
16. The length of an item's value isn't paid for again by each rule whose own values are short.
17. A rule that I save and load again matches exactly the items that it did before.
18. A Scalar never rounds what it gives back.

## Other rules
- A rule that nothing can satisfy is accepted, counted and removable, and never matches.
- A field has one value or none, so two conditions on one field are about the same value. For a list of tags, give each tag a field of its own, and have the query list the item's fields.
- A saved `float` is read as the nearest float, even if it's whole, so `{"float":3}` is read as 3. One that's too large for a float is refused.
- A field that no alternative names any more keeps its room, which the next new field takes over. It isn't given back.
- A removed rule keeps its room, its id included, until the index is compacted, and until then queries still pay for its hits. Only its exceptions are freed at once. An add compacts the index if the removed rules weigh half as much as the rest, and a removal if they weigh seven times as much, but neither does before they weigh 64.
- A clause weighs one, and one more for each value that it lists and each other condition. A rule weighs what its clauses do, or one if it has none. The length of a text doesn't count.
- A wide range that's added among many narrow ones takes time and memory in proportion to those, until enough wide ones have come.
- A query also looks at some ranges that end near the item's value and miss it. Past a hundred thousand or so narrow ranges on one field, their number grows with the square root of that count.
