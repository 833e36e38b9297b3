// Merges a short sorted list into a long one.

// For each item of a new sorted list, returns how many items of an old one precede it.
//
// It strides through the old list, and then halves the stride for all of the items in turn. Those
// comparisons don't wait for each other, so their cache misses overlap.
internal inline fn merge_places(
  old_count: Size,
  new_count: Size,
  precedes: fn(Int, Int) -> Bool,
) -> List<u32> {
  proved require old_count <= u32.max_value() and 0 < new_count <= u32.max_value()
  proved require every n in 0..new_count {
    every j in 0..old_count {
      every i in 0..j {
        if precedes(j, n) { precedes(i, n) }
      }
    }
  }

  proved require every at in 0..old_count {
    every n in 1..new_count {
      if precedes(at, n - 1) { precedes(at, n) }
    }
  }

  claim result.size == new_count
  claim every n, place in result {
    place <= old_count and every at in 0..old_count { precedes(at, n) == (at < place) }
  }

  levels = (old_count / new_count / 2).bit_width()
  longest = 1 << levels
  var places = List.filled(new_count, u32(0)), passed = 0
  for n in 0..new_count {
    invariant places.size == new_count and 0 <= passed <= old_count
    invariant passed == 0 or (n > 0 and precedes(passed - 1, n - 1))
    invariant every done in 0..n { is_near(old_count, precedes, done, places[done], longest) }

    while passed + longest <= old_count and precedes(passed + longest - 1, n) {
      decreases old_count - passed
      invariant 0 <= passed <= old_count and (passed == 0 or precedes(passed - 1, n))

      passed += longest
    }

    places[n] = u32(passed)
  }

  for level in reverse 0..levels {
    invariant places.size == new_count
    invariant every n in 0..new_count { is_near(old_count, precedes, n, places[n], 1 << level) }

    stride = 1 << level
    for n, edit place in places {
      invariant places.size == new_count
      invariant every each in 0..new_count {
        is_near(old_count, precedes, each, places[each], if each < n { stride } else { 2 * stride })
      }

      if place + stride <= old_count { place += u32(stride * Int(precedes(place + stride - 1, n))) }
    }
  }

  places
}

internal fn merged<Id: Ordered + Copy + Owned>(
  take many: List<Id>,
  take few: List<Id>,
) -> List<Id> {
  proved require many.size <= u32.max_value() and 0 < few.size <= u32.max_value()
  proved require ascends(many) and ascends(few)
  claim ascends(result)
  claim every id: Id {
    result.count_of(id) == (old many).count_of(id) + (old few).count_of(id)
  }

  places = merge_places(many.size, few.size, (at, n) => many[at] < few[n])
  spec olds = many
  spec news = few
  var all = List<Id>(), waiting = few, next = 0
  all.reserve(many.size + waiting.size)
  waiting.reverse()
  for at, id in take many {
    invariant is_left(waiting, news, next) and is_merged(all, olds, at, news, next)
    invariant every n in next..news.size { places[n] >= at }

    while places.get(next) == u32(at) {
      decreases waiting.size
      invariant is_left(waiting, news, next) and is_merged(all, olds, at, news, next)

      // The new id is no greater than the next old one, so it can go first.
      proof takes_new(all, olds, at, news, next)
      all.push(waiting.pop() else never)
      next += 1
    }

    all.push(id)
  }

  while not waiting.is_empty() {
    decreases waiting.size
    invariant is_left(waiting, news, next) and is_merged(all, olds, olds.size, news, next)

    all.push(waiting.pop() else never)
    next += 1
  }

  all
}

// The claims above are written in terms of these definitions.

internal spec fn ascends<Id: Ordered + Copy + Owned>(ids: [Id]) -> Bool {
  every j in 0..ids.size {
    every i in 0..j { ids[i] <= ids[j] }
  }
}

// Whether a new item's place is this one, or less than a stride past it.
spec fn is_near(
  old_count: Int,
  precedes: fn(Int, Int) -> Bool,
  n: Int,
  place: Int,
  stride: Int,
) -> Bool {
  stride > 0
    and 0 <= place <= old_count
    and (place == 0 or precedes(place - 1, n))
    and (place + stride > old_count or not precedes(place + stride - 1, n))
}

// Whether waiting has the items from next on, in reverse.
spec fn is_left<Id: Ordered + Copy + Owned>(waiting: [Id], items: [Id], next: Int) -> Bool {
  0 <= next
    and waiting.size + next == items.size
    and every at, id in waiting { id == items[items.size - 1 - at] }
}

// Whether all has the first few items of each list, in order, and the rest can follow them.
spec fn is_merged<Id: Ordered + Copy + Owned>(
  all: [Id],
  olds: [Id],
  at: Int,
  news: [Id],
  next: Int,
) -> Bool {
  0 <= at <= olds.size
    and 0 <= next <= news.size
    and ascends(all)
    and (every id: Id {
      all.count_of(id) == olds[..at].count_of(id) + news[..next].count_of(id)
    })
    and (every id in all {
      (at == olds.size or id <= olds[at]) and (next == news.size or id <= news[next])
    })
}

proof fn takes_new<Id: Ordered + Copy + Owned>(
  all: [Id],
  olds: [Id],
  at: Int,
  news: [Id],
  next: Int,
) {
  require is_merged(all, olds, at, news, next), ascends(news), next < news.size
  require at == olds.size or news[next] <= olds[at]
  claim is_merged(all + [news[next]], olds, at, news, next + 1)
}
