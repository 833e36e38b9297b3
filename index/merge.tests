test "an item's place is the number of old items before it" (a: List<u8>, b: List<u8>, last: u8) {
  (olds, news) = (a.sorted(), (b + [last]).sorted())
  places = merge_places(olds.size, news.size, (at, n) => olds[at] < news[n])
  expect places == news.map(item => u32(olds.count(other => other < item)))
  expect merged(olds, news) == (olds + news).sorted()
}
