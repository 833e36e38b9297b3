// Keeps the values that a query reads for the alternatives, so that exceptions needn't read them
// again.

// A field is known by its place in the order of reading. One that the item lacks takes no room.
pub type Values<Value: Copy + Owned> { found: List<Found<Value>> }
  claim @found.strictly_sorted((a, b) => a.place < b.place)

type Found<Value> { place: Size, value: Value }

internal fn Values.new() -> Values<Value> {
  claim result.is_below(0)

  Values { found: [] }
}

internal fn Values.push(edit self, place: Size, take value: Value) {
  proved require @is_below(place)
  claim @is_below(place + 1) and identical(@at(place), old value)
  claim every other: Size {
    other == place or identical(@at(other), (old self).at(other))
  }

  @found.push(Found { place, value })
}

internal inline fn Values.get(self, place: Size) -> read Value? {
  from self
  claim identical(result, @at(place))

  found = try @found.get(@found.partition_point(each => each.place < place))
  if found.place == place { found.value } else { none }
}

// The claims above are written in terms of these definitions.

internal spec fn Values.at(self, place: Int) -> Value? {
  if @found.find_where(each => each.place == place) is some(at) { @found[at].value } else { none }
}

// Whether these are an item's values for the first few fields, and no others.
internal spec fn Values.are_read<Value: Copy + Owned, Field: Key + Copy + Owned>(
  self,
  fields: Map<Field, u32>,
  count: Int,
  value_of: fn(Field) -> Value?,
) -> Bool {
  count <= fields.size
    and @is_below(count)
    and every place in 0..count { identical(@at(place), value_of(fields.key_at(place))) }
}

internal spec fn Values.is_below(self, limit: Int) -> Bool {
  every each in @found { each.place < limit }
}
