# Notes

## Open questions about the spec
- **What if an id is added twice?** The spec only speaks of adding a new rule. The second add is refused, since replacing the rule could lose one without a word. To change a rule, remove it first.
- **Can a field have several values, such as a list of tags?** Here it has one value or none, so two conditions on one field are about the same value. Give each tag a field of its own.

## Rules that must always hold
1. I get exactly the rules that testing each one in turn would give me, each once, even if a rule has several conditions on one field.
2. An item that lacks a field never matches a rule that has a condition on that field.
3. A rule with no conditions matches every item.
4. The order in which I added my rules never changes an answer.
5. If I add a new rule and then remove it, every answer is what it was before.
6. A query doesn't pay for the rules whose conditions it misses.

## Other rules
- A rule that nothing can satisfy is accepted, and never matches.
- A removed rule's room in the index is reused by a later rule, and isn't all given back.
