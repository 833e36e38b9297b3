# Notes

## Open questions about the spec
- **What if an id is added twice?** The spec only speaks of adding a new rule. The second add is refused, since replacing the rule could lose one without a word. To change a rule, remove it first.
- **Can a field have several values, such as a list of tags?** Here it has one value or none, so two conditions on one field are about the same value. Give each tag a field of its own.
- **May a query's cost grow with the number of fields?** The spec says that cost mostly follows the conditions hit, but a function that reads fields can't say which ones an item has. So every field in use is read, and rule 6 says so. Avoiding that would take a call that's given the item's fields.

## Rules that must always hold
1. I get exactly the rules that testing each one in turn would give me, each once, even if a rule has several conditions on one field.
2. An item that lacks a field never matches a rule that has a condition on that field.
3. A rule with no conditions matches every item.
4. The order in which I added my rules never changes an answer.
5. If I add a new rule and then remove it, every answer is what it was before.
6. A query doesn't pay for the rules whose conditions it misses. It pays for the conditions that it hits, and for one lookup in each field that any rule names, whether or not the item has that field.
7. A call always ends, and only panics if the index has no room for another rule or field.

## Other rules
- A rule that nothing can satisfy is accepted, and never matches.
- A removed rule keeps its room, its id included, until the index is compacted. That happens on an add if the removed rules weigh half as much as the rest, and on a removal if they weigh seven times as much, but not before they weigh 64. A rule weighs one, and one more for each value that it lists and each other condition, however long its texts are. Until then queries still pay for its hits.
- A query also looks at some ranges that end near the item's value and miss it. Past a hundred thousand or so narrow ranges on one field, their number grows with the square root of that count.
