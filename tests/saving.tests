// Scalars, and conditions and clauses of them, are written as JSON and read again.
import json { Json }
import ruleindex { Clause, Condition, Scalar, ScalarIndex }
import /test/helpers/scalars { float, int, text }
import ./helpers { Index, answer }

type Clauses = List<Clause<Text, Scalar>>

data Saved is Json { alternatives: Clauses, exceptions: Clauses }

fn odd_values() -> List<Scalar> {
  [int(9_007_199_254_740_993), float(2.5), text("3"), text("Infinity"), text("")]
}

fn odd() -> Saved {
  Saved {
    alternatives: [[:one_of("v", odd_values())], [:at_least("w", float(F64.infinity()))]],
    exceptions: [[:equals("host", text("canary-01.example"))]],
  }
}

test "a rule that's saved and loaded matches what it did" {
  loaded = json.decode<Saved>(json.encode(odd()))
  var index = Index.new()
  index.add_any("odd", loaded.alternatives, loaded.exceptions)

  infinity = float(F64.infinity())
  for v in odd_values() { expect answer(index, [("v", v)]) == ["odd"] }
  expect answer(index, [("w", infinity)]) == ["odd"]
  for v in [int(9_007_199_254_740_992), int(3), infinity] { expect answer(index, [("v", v)]) == [] }
  expect answer(index, [("w", text("Infinity"))]) == []
  expect answer(index, [("v", float(2.5)), ("host", text("canary-01.example"))]) == []
}

test "values are written in the README's form, and equal ones alike" {
  forms: List<(Scalar, Text)> = [
    (int(3), `{"int":3}`),
    (float(3.0), `{"int":3}`),
    (int(0), `{"int":0}`),
    (float(-0.0), `{"int":0}`),
    (int(Int.max_value()), `{"int":9223372036854775807}`),
    (float(9_223_372_036_854_775_808.0), `{"float":9223372036854776000}`),
    (float(2.5), `{"float":2.5}`),
    (float(F64.infinity()), `{"infinity":"positive"}`),
    (float(-F64.infinity()), `{"infinity":"negative"}`),
    (text("3"), `{"text":"3"}`),
    (text("a\u{0}"), `{"text":"a\u0000"}`),
  ]

  for (value, form) in forms {
    expect json.encode(value) == form
    expect json.decode_strict<Scalar>(form, accepts_non_finite: false) == value
  }
}

test "conditions are written in the README's form" {
  clause: Clause<Text, Scalar> = [
    :at_least("a", int(1)),
    :one_of("b", [int(1), text("x")]),
    :between("c", int(1), int(2)),
    :present("d"),
  ]

  expect json.encode(clause)
    == `[{"at_least":["a",{"int":1}]},{"one_of":["b",[{"int":1},{"text":"x"}]]},`
      + `{"between":["c",{"int":1},{"int":2}]},{"present":"d"}]`
}

test "reading refuses what isn't a number or a text in that form" {
  wrong = each(
    `true`,
    `null`,
    `[]`,
    `{}`,
    `3`,
    `"3"`,
    `"int"`,
    `{"bool":true}`,
    `{"int":1,"text":"a"}`,
    `{"int":2.5}`,
    `{"int":"3"}`,
    `{"int":9223372036854775808}`,
    `{"int":null}`,
    `{"float":"NaN"}`,
    `{"float":NaN}`,
    `{"float":"Infinity"}`,
    `{"float":1e999}`,
    `{"infinity":"NaN"}`,
    `{"text":3}`,
    `{"text":null}`,
  )

  expect json.try_decode<Scalar>(wrong) is none
  for value in odd_values() + [float(F64.infinity()), text("canary-01.example")] {
    damaged = json.encode(odd()).replace(json.encode(value), wrong)
    expect json.decode<Saved>(damaged) fails json.Error { .. }
  }
}

// Generated numbers lean toward small ones, so some are made from their bits.
type Source = int(Int) | int_bits(u64) | float(F64) | float_bits(u64) | text(Text)

fn Source.scalar(self) -> Scalar? {
  match self {
    :int(number) => int(number)
    :int_bits(bits) => int(Int.wrap(bits *% 0x9e37_79b9_7f4a_7c15))
    :float(number) => Scalar.of_float(number)
    :float_bits(bits) => Scalar.of_float(F64.from_bits(bits *% 0x9e37_79b9_7f4a_7c15))
    :text(word) => text(word)
  }
}

test "every condition comes back equal, whatever its values" (field: Text, sources: List<Source>) {
  values = sources.filter_map(source => source.scalar())
  var clause: Clause<Text, Scalar> = [:present(field), :one_of(field, values)]
  for value in values {
    clause.append([
      :equals(field, value),
      :at_least(field, value),
      :at_most(field, value),
      :greater_than(field, value),
      :less_than(field, value),
      :between(field, values[0], value),
    ])
  }

  expect json.decode<Clause<Text, Scalar>>(json.encode(clause)) == clause
  expect json.decode<Condition<Text, Scalar>>(json.encode(clause[1])) == clause[1]
}

test "a rule can be printed" {
  expect "{odd().alternatives}"
    == `[[one_of(v, [9007199254740993, 2.5, 3, Infinity, ])], [at_least(w, Infinity)]]`

  clause: Clause<Text, Scalar> = [
    :equals("a", text("x")),
    :at_most("b", int(1)),
    :greater_than("c", int(2)),
    :less_than("d", int(3)),
    :between("e", int(4), float(4.5)),
    :present("f"),
  ]

  expect "{clause}"
    == "[equals(a, x), at_most(b, 1), greater_than(c, 2), less_than(d, 3), between(e, 4, 4.5), present(f)]"
}

test "a float is read as the nearest one, and is written again as an int if that's whole" {
  (given, written) = each(
    (`{"float":3}`, `{"int":3}`),
    (`{"float":9007199254740993}`, `{"int":9007199254740992}`),
    (`{"float":1e-999}`, `{"int":0}`),
  )

  expect json.encode(json.decode<Scalar>(given)) == written
}

test "a clause of plain Ints is written, read and printed too" {
  clause: Clause<Text, Int> = [:between("beds", 2, 4), :one_of("floor", [])]
  saved = json.encode(clause)
  expect saved == `[{"between":["beds",2,4]},{"one_of":["floor",[]]}]`
  expect json.decode<Clause<Text, Int>>(saved) == clause
  expect "{clause}" == "[between(beds, 2, 4), one_of(floor, [])]"
}
