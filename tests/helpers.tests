// What the tests of README.md's index share.
import ruleindex { Scalar, ScalarIndex }

pub type Index = ScalarIndex<Text, Text>

pub fn item_of(pairs: [(Str, Scalar)]) -> Map<Text, Scalar> {
  Map.of(pairs, ((field, value)) => (copy field, value))
}

pub fn answer(index: Index, pairs: [(Str, Scalar)]) -> List<Text> {
  item = item_of(pairs)
  index.matches(field => item.get(field))
}
