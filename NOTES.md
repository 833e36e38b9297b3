# Notes

## Open questions about the spec
There are none.

## Rules that must always hold
1. I get exactly the rules that testing each one in turn would give me, each once, even if a rule has several conditions on one field.
2. An item that lacks a field never matches a rule that has a condition on that field.
3. A rule with no conditions matches every item.
4. The order in which I added my rules never changes an answer.
5. If I add a new rule and then remove it, every answer is what it was before.
6. A query doesn't pay for the rules whose conditions it misses, and that includes the ranges that it misses by being of the other kind. It pays for the conditions that it hits, and for one lookup in each field that any rule names, whether or not the item has that field.
7. A call always ends, and only panics if the index has no room for another rule or field.
8. In a `ScalarIndex`, a range of numbers never matches a text, and a range of texts never matches a number.

## Other rules
- A rule that nothing can satisfy is accepted, counted and removable, and never matches.
- A field has one value or none, so two conditions on one field are about the same value. For a list of tags, give each tag a field of its own.
- A field that no rule names any more keeps its room, which the next new field takes over. It isn't given back.
- A removed rule keeps its room, its id included, until the index is compacted, and until then queries still pay for its hits. An add compacts it if the removed rules weigh half as much as the rest, and a removal if they weigh seven times as much, but neither does before they weigh 64.
- A rule weighs one, and one more for each value that it lists and each other condition. The length of a text doesn't count.
- A query also looks at some ranges that end near the item's value and miss it. Past a hundred thousand or so narrow ranges on one field, their number grows with the square root of that count.
