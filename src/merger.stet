// Builds a course's roll, by finding the student that each word belongs to.
//
// Two marks in the same slot are merged into nonsense. The caller finds that out afterwards, since
// the roll then has fewer marks than there were rows.
import masks
import ./keys { key_mask }
import ./packing { Packing, blank_word, key_of }
import ./roll { Page, page_size }

// A bucket is one vector, and one cache line. An entry is 0 if it's free. Otherwise its low bits
// are a student's position plus 1, and the rest are from the hash of their key. A bucket fills from
// its start, and overflows into the next.
const bucket_size = 16
type Bucket = [u32; bucket_size]

// The fullest that the buckets get, on average.
const students_per_bucket = 11

// How many words ahead a bucket is fetched.
const lookahead = 24

pub type Merger {
  packing: Packing,
  pages: List<Page> = [],
  size: Size = 0,
  buckets: List<Bucket> = [],
  position_mask: u32 = 0,
  spare: Page = [],  // A page that has been merged, to be used again while it's in the cache.
}

// Makes a merger that has the words of `pages`, and room for a few more students.
pub fn Merger.of(packing: Packing, take pages: List<Page>) -> Merger {
  var merger = Merger { packing }
  merger.make_buckets(pages.sum(page => page.size) + page_size / 8)
  for page in take pages {
    merger.add(page)
    merger.spare = page
  }

  merger
}

// Returns the pages of the roll.
pub fn Merger.finish(take self) -> List<Page> { take @pages }

pub fn Merger.add(edit self, words: [u64]) {
  if @size + words.size > @buckets.size * students_per_bucket {
    @make_buckets(2 * @size + words.size)
  }

  @add_with_room(words)
}

inline fn hash(word: u64) -> u64 { (word & key_mask) *% 0x9e37_79b9_7f4a_7c15 }

inline fn home(word: u64, buckets: Size) -> Size { Size(hash(word).mul_high(u64(buckets))) }

inline fn fingerprint(word: u64, position_mask: u32) -> u32 {
  u32.wrap(hash(word) >> 8) & ~position_mask
}

inline fn free_entries(bucket: Bucket) -> u16 { masks.bitmask_x16(k => bucket[k] == 0) }

fn Merger.make_buckets(edit self, wanted: Size) {
  // There can't be more students than keys, and so a position always fits in an entry.
  count = min(wanted, Int(key_mask) + 1) / students_per_bucket + 1
  @buckets = []
  @buckets = List.filled(count, [u32(0); bucket_size])
  @position_mask = u32((1 << (count * bucket_size).bit_width()) - 1)
  for first in 0..@size by page_size {
    index_page(edit @buckets, @position_mask, @pages[first / page_size * @packing.width], first)
  }
}

simd fn index_page(edit buckets: [Bucket], position_mask: u32, words: [u64], first: Size) {
  for student, word in words {
    if words.get(student + lookahead) is some(later) { buckets.prefetch(home(later, buckets.size)) }
    var at = home(word, buckets.size)
    while free_entries(buckets[at]) == 0 { at = (at + 1) % buckets.size }

    buckets[at][free_entries(buckets[at]).trailing_zeros()] =
      fingerprint(word, position_mask) | u32(first + student + 1)
  }
}

simd fn Merger.add_with_room(edit self, words: [u64]) {
  for at, word in words {
    if words.get(at + lookahead) is some(later) { @buckets.prefetch(home(later, @buckets.size)) }
    position = @find_or_add(word)
    @pages[position / page_size * @packing.width + @packing.number_of(word)][position
      % page_size] |= word
  }
}

inline fn Merger.find_or_add(edit self, word: u64) -> Size {
  print = fingerprint(word, @position_mask)
  var at = home(word, @buckets.size)
  loop {
    edit bucket = @buckets[at]
    var likely = masks.bitmask_x16(k => (bucket[k] ^ print) -% 1 < @position_mask)
    while likely != 0 {
      position = Size(bucket[likely.trailing_zeros()] ^ print) - 1
      known = @pages[position / page_size * @packing.width][position % page_size]
      if key_of(known) == key_of(word) { return position }
      likely &= likely - 1
    }

    free = free_entries(bucket)
    if free != 0 {
      bucket[free.trailing_zeros()] = print | u32(@size + 1)
      return @push_student(word)
    }

    at = (at + 1) % @buckets.size
  }
}

inline fn Merger.push_student(edit self, word: u64) -> Size {
  position = @size
  if position % page_size == 0 { @start_group() }
  first = @pages.size - @packing.width
  for number in 0..@packing.width {
    @pages[first + number].push(blank_word(key_of(word), number))
  }

  @size += 1
  position
}

fn Merger.start_group(edit self) {
  for _ in 0..@packing.width {
    var page = @spare.take()
    page.clear()
    if @size > 0 { page.reserve_exact(page_size) }
    @pages.push(page)
  }
}
