# Notes

## Open questions about the spec
- **What if an id is added twice?** The spec only speaks of adding a new rule. The second add is refused, since replacing the rule could lose one without a word. To change a rule, remove it first.
- **Can a field have several values, such as a list of tags?** Here it has one value or none, so two conditions on one field are about the same value. Give each tag a field of its own.
- **May a query's cost grow with the number of fields?** The spec says that cost mostly follows the conditions hit, but a function that reads fields can't say which ones an item has. So every field in use is read, and rule 6 says so. Avoiding that would take a call that's given the item's fields.
- **Should a range on Scalars match a value of the other kind?** Here it can, since text sorts after every number: "price at least 100" matches a listing whose price is the text "POA". The spec only says that values are ordered. The alternative is for a range to fail on the other kind, as it does on a missing field, which needs an index that knows of kinds.
- **Should a field's room be given back?** Here a field that no rule names any more leaves about 250 bytes and its key, which the next new field takes over. So an index that once had a million fields keeps 250 MB. The alternative is to renumber the fields when the index is compacted.

## Rules that must always hold
1. I get exactly the rules that testing each one in turn would give me, each once, even if a rule has several conditions on one field.
2. An item that lacks a field never matches a rule that has a condition on that field.
3. A rule with no conditions matches every item.
4. The order in which I added my rules never changes an answer.
5. If I add a new rule and then remove it, every answer is what it was before.
6. A query doesn't pay for the rules whose conditions it misses. It pays for the conditions that it hits, and for one lookup in each field that any rule names, whether or not the item has that field.
7. A call always ends, and only panics if the index has no room for another rule or field.

## Other rules
- A rule that nothing can satisfy is accepted, and never matches.
- A removed rule keeps its room, its id included, until the index is compacted, and until then queries still pay for its hits. An add compacts it if the removed rules weigh half as much as the rest, and a removal if they weigh seven times as much, but neither does before they weigh 64.
- A rule weighs one, and one more for each value that it lists and each other condition. The length of a text doesn't count.
- A query also looks at some ranges that end near the item's value and miss it. Past a hundred thousand or so narrow ranges on one field, their number grows with the square root of that count.
