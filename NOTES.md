# Notes

## Rules that must always hold
A clause is a list of conditions that must all hold. A rule has alternatives and exceptions, which are clauses, and one that's added by `add` has one alternative and no exceptions.

### Answers
1. I get exactly the rules that testing each one in turn would give me, each once. Those are the rules for which some alternative holds and no exception does, even if a clause has several conditions on one field.
2. A clause that has a condition on a field never holds for an item that lacks that field.
3. A clause with no conditions holds for every item.
4. In a `ScalarIndex`, a range of numbers never holds for a text, and a range of texts never holds for a number.
5. The order in which I added my rules never changes an answer, and nor do the order or the repeats of a rule's clauses.
6. If I add a new rule and then remove it, every answer is what it was before.
7. One rule's exceptions never silence another rule, even one that's later added under the same id.
8. A query that lists its fields answers as the other query would for an item that has only those, whatever the list's order and repeats. A field that I don't list is never read, and counts as missing, in alternatives and exceptions alike.

### Costs
9. A query doesn't pay for the rules whose conditions it misses, and that includes the ranges that it misses by being of the other kind. It pays for the conditions that it hits, and for one lookup in each field that any alternative names, whether or not the item has that field. A query that lists its fields pays for the length of its list in place of those lookups, and the other fields don't slow it, however many are in use.
10. A query doesn't pay for the exceptions of rules whose alternatives it misses. It tests each of the others once at most, and never goes through a long list of values.
11. The length of an item's value isn't paid for again by each rule whose own values are short.
12. A query reads no field twice, and none that no rule names, whatever it lists.
13. A call always ends, and only panics if the index has no room for another rule, alternative or field.

### Values
14. A rule that I save and load again matches exactly the items that it did before.
15. A Scalar never rounds what it gives back.

## Other rules
- A rule that nothing can satisfy is accepted, counted and removable, and never matches.
- A saved `float` is read as the nearest float, even if it's whole, so `{"float":3}` is read as 3. One that's too large for a float is refused.
- A removed rule keeps its room, its id included, until the index is compacted, and until then queries still pay for its hits. Only its exceptions are freed at once. An add compacts the index if the removed rules weigh half as much as the rest, and a removal if they weigh seven times as much, but neither does before they weigh 64.
- A clause weighs one, and one more for each value of a `:one_of` and each other condition. A rule weighs what its clauses do, or one if it has none.
- A query also looks at some ranges that end near the item's value and miss it. Past a hundred thousand or so narrow ranges on one field, their number grows with the square root of that count.
