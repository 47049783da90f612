// How a student's position in a course is related to their place in a group.
part of roll

// Returns which piece an item of the joined pieces is in, and where.
pub spec fn locate(sizes: [Int], at: Int) -> (Int, Int) {
  if sizes.is_empty() { return (0, at) }
  earlier = sizes[..sizes.size - 1]
  if at >= earlier.sum() { (earlier.size, at - earlier.sum()) } else { locate(earlier, at) }
}

pub proof fn joined_size<T: Exact>(pieces: [List<T>], sizes: [Int]) {
  require pieces.size == sizes.size, every i in 0..sizes.size { pieces[i].size == sizes[i] }
  claim pieces.flat_map(piece => piece).size == sizes.sum()

  if pieces.size > 0 {
    joined_size(pieces[..pieces.size - 1], sizes[..sizes.size - 1])
  }
}

pub proof fn joined_item<T: Exact>(pieces: [List<T>], sizes: [Int], at: Int) {
  require pieces.size == sizes.size, every i in 0..sizes.size { pieces[i].size == sizes[i] }
  require 0 <= at < sizes.sum()

  spec place = locate(sizes, at)
  spec joined = pieces.flat_map(piece => piece)
  claim 0 <= place.0 < sizes.size
    and 0 <= place.1 < sizes[place.0]
    and at < joined.size
    and identical(joined[at], pieces[place.0][place.1])

  last = pieces.size - 1
  joined_size(pieces[..last], sizes[..last])
  if at < sizes[..last].sum() { joined_item(pieces[..last], sizes[..last], at) }
}

pub proof fn finds_slot(roll: Roll, field: Field, at: Int) {
  require roll.is_level(), field.word < roll.packing.width, 0 <= at < roll.sizes().sum()

  spec place = locate(roll.sizes(), at)
  claim roll.column(field).get(at)
    == field.slot(word_at(roll.pages_of(place.0), field.word, place.1))

  joined_item(roll.pieces(field), roll.sizes(), at)
}

pub proof fn locates(sizes: [Int], piece: Int, at: Int) {
  require 0 <= piece < sizes.size, 0 <= at < sizes[piece], every size in sizes { size >= 0 }

  spec position = sizes[..piece].sum() + at
  claim 0 <= position < sizes.sum() and locate(sizes, position) == (piece, at)

  if piece < sizes.size - 1 { locates(sizes[..sizes.size - 1], piece, at) }
}

// How many marks the groups before `end` have in a field.
spec fn Roll.marks_before(self, end: Int, field: Field) -> Int {
  marks_in(@pieces(field)[..max(min(end, @group_count()), 0)].flat_map(piece => piece))
}

proof fn counts_next_group(roll: Roll, fields: [Field], group: Int) {
  require 0 <= group < roll.group_count()
  claim fields.sum(field => roll.marks_before(group + 1, field))
    == fields.sum(field => roll.marks_before(group, field))
      + fields.sum(field => marks_in(roll.pieces(field)[group]))

  if fields.last() is some(last) { counts_next_group(roll, fields[..fields.size - 1], group) }
}

proof fn has_bits_if_marked(field: Field, page: [u64]) {
  spec bits = u64(field.mask) <<% field.shift
  claim page.count(word => (word & bits) != 0) == marks_in(page.map(word => field.slot(word)))

  prove every word in page { ((word & bits) != 0) == (field.slot(word) != slots.missing) } by {
    has_bits(field.mask, field.shift, word)
  }
}

proof fn has_bits(mask: u32, shift: Int, word: u64) {
  require 0 <= shift < 64
  claim ((word & (u64(mask) <<% shift)) != 0) == ((u32.wrap(word >> shift) & mask) != 0) by {
    cases shift
  }
}
