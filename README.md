# ruleindex

An index of many rules, which finds those that an item satisfies. SPEC.md describes it.
