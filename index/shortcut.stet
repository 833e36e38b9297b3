// Spares a query from counting its bitmaps, when they can't complete an alternative by themselves.
//
// A field is common if every alternative that has conditions names it. If such a field hit no
// bitmap, every match needs a sparse hit on it, so only the few alternatives that have one need be
// counted. That's so whether the item's value hit none, or it has no value, or the field was
// skipped.
part of fields

// Of the fields that a query didn't look up, only those with the lowest numbers are tested. A
// common field is nearly always one of them, and testing the rest would cost a cache miss for each.
const early_field_count = 32

// What a query's lookups have shown so far.
data Shortcut {
  // Whether a common field was looked up, and hit no bitmap.
  has_sparse_common_field: Bool = false,
  // A bit for each early field that hit one.
  early_with_bitmap: u32 = 0,
}

inline fn Fields.note_lookup(self, edit shortcut: Shortcut, number: u32, hit_bitmap: Bool) {
  proved require number < @table.named.size
  claim @has_noted(shortcut, old shortcut, number, hit_bitmap)

  if not hit_bitmap {
    if @is_common(number) { shortcut.has_sparse_common_field = true }
  } else if number < early_field_count {
    shortcut.early_with_bitmap |= u32(1) << number
  }
}

// Whether the bitmaps can be left uncounted, once all of a query's hits are in.
inline fn Fields.needs_sparse_hit(self, shortcut: Shortcut, hits: Hits) -> Bool {
  claim if result {
    @unconditional.form is :sorted(_) and @has_common_without_bitmap(shortcut)
  }

  // An alternative with no conditions needs no hit on a common field. So if those are kept as a
  // bitmap, that completes them by itself.
  if hits.bitmaps.is_empty() or @unconditional.form is :bitmap(_) { return false }
  if shortcut.has_sparse_common_field { return true }

  for number in 0..min(early_field_count, @table.named.size) {
    if shortcut.lacks_bitmap(u32(number)) and @is_common(u32(number)) { return true }
  }

  false
}

// Whether this is an early field that hit no bitmap.
inline fn Shortcut.lacks_bitmap(self, number: u32) -> Bool {
  claim result == (number < early_field_count and not has_bit(@early_with_bitmap, number))

  number < early_field_count and (@early_with_bitmap & (u32(1) << number)) == 0
}

inline fn Fields.is_common(self, number: u32) -> Bool {
  proved require number < @table.named.size
  claim if result { @all_name(number) }

  proof equal_counts(@alternatives, number)
  @table.named[number].alternative_count == @conditional_count
}

// The claims above are written in terms of these definitions.

// Whether every alternative that has any conditions names a field.
spec fn Fields.all_name(self, number: u32) -> Bool {
  every alternative in @alternatives {
    if alternative.is_conditional() { alternative.names(number) }
  }
}

spec fn Fields.has_common_without_bitmap(self, shortcut: Shortcut) -> Bool {
  shortcut.has_sparse_common_field
    or any number: u32 { shortcut.lacks_bitmap(number) and @all_name(number) }
}

// Whether a shortcut has learned no more than what one field's lookup shows.
spec fn Fields.has_noted(
  self,
  shortcut: Shortcut,
  earlier: Shortcut,
  number: u32,
  hit_bitmap: Bool,
) -> Bool {
  (if shortcut.has_sparse_common_field and not earlier.has_sparse_common_field {
    not hit_bitmap and @all_name(number)
  })
    and every each: u32 {
      shortcut.lacks_bitmap(each)
        == (earlier.lacks_bitmap(each) and not (hit_bitmap and each == number))
    }
}
