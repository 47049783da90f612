// Builds a course's roll, by finding the student that each word belongs to.
//
// Two marks in the same slot are merged into nonsense. The caller finds that out afterwards, since
// the roll then has fewer marks than there were rows.
import masks
import ./keys { key_bits, key_mask }
import ./packing { Packing, blank_word, key_of }
import ./roll { Page, page_bits, page_size }

// A bucket is one vector, and one cache line. An entry is 0 if it's free. Otherwise its low bits
// are a student's position plus 1, and the rest are a fingerprint of their key. A bucket fills from
// its start, and overflows into the next.
const bucket_size = 16
type Bucket = [u32; bucket_size]

// How many students there are for each bucket when they're made, and when they're made again.
const usual_load = 11
const max_load = 13

// Words are merged in batches, each in a few short loops, so that many cache misses overlap.
const batch_size = 1024

// How many words ahead a bucket is fetched.
const lookahead = 24

pub type Merger {
  packing: Packing,
  pages: List<Page> = [],
  size: Size = 0,
  buckets: List<Bucket> = [],
  position_mask: u32 = 0,
  expects_new: Bool = true,  // Whether most of the last batch were new students.
  spare: Page = [],  // A page that has been merged, to be used again while it's in the cache.
}

// Each word's bucket and fingerprint.
type Hashes { homes: [u32; batch_size + lookahead], prints: [u32; batch_size] }

// Makes a merger that has the words of `pages`.
pub fn Merger.of(packing: Packing, take pages: List<Page>) -> Merger {
  var merger = Merger { packing }
  merger.make_buckets(pages.sum(page => page.size))
  for page in take pages {
    merger.add(page)
    merger.spare = page
  }

  merger
}

// Returns the pages of the roll.
pub fn Merger.finish(take self) -> List<Page> { take @pages }

pub fn Merger.add(edit self, words: [u64]) {
  var hashes = Hashes { homes: [0; batch_size + lookahead], prints: [0; batch_size] }
  for batch in words.chunks(batch_size) {
    if @size + batch.size > @buckets.size * max_load { @make_buckets(2 * @size + batch.size) }
    hashes.fill(batch, u32(@buckets.size), @position_mask)
    before = @size
    if @expects_new { @add_new(batch, hashes) } else { @add_known(batch, hashes) }
    @expects_new = 2 * (@size - before) > batch.size
  }
}

simd fn Hashes.fill(edit self, words: [u64], buckets: u32, position_mask: u32) {
  require words.size <= batch_size

  for at, word in words {
    hash = u32.wrap(word & key_mask) *% 0x9e37_79b1
    @homes[at] = u32((u64(hash) * u64(buckets)) >> 32)
    @prints[at] = ((hash ^ (hash >> 16)) *% 0x85eb_ca6b) & ~position_mask
  }
}

// Returns a bit for each entry with this fingerprint.
inline fn likely_entries(bucket: Bucket, print: u32, position_mask: u32) -> u16 {
  masks.bitmask_x16(k => bucket[k] -% (print +% 1) < position_mask)
}

inline fn free_entries(bucket: Bucket) -> u16 { masks.bitmask_x16(k => bucket[k] == 0) }

fn Merger.make_buckets(edit self, wanted: Size) {
  // There can't be more students than keys, and so a position always fits in an entry.
  count = min(wanted, 1 << key_bits) / usual_load + batch_size / max_load + 1
  @buckets = []
  @buckets = List.filled(count, [u32(0); bucket_size])
  @position_mask = u32((1 << (count * max_load).bit_width()) - 1)

  pages = @pages.take()
  (@size, @expects_new) = (0, true)
  for page in take pages {
    @add(page)
    @spare = page
  }
}

// Adds words that are mostly for students whom it hasn't seen.
fn Merger.add_new(edit self, words: [u64], hashes: Hashes) {
  var at: Size = 0
  while at < words.size {
    end = claim_entries(edit @buckets, @position_mask, hashes, at, words.size, @size)
    @push_students(words[at..end])
    if end < words.size { @add_one(words[end], hashes.homes[end], hashes.prints[end]) }
    at = end + 1
  }
}

// Gives each word an entry, until one has a full bucket or may have been seen. Returns that one.
simd fn claim_entries(
  edit buckets: [Bucket],
  position_mask: u32,
  hashes: Hashes,
  first: Size,
  end: Size,
  students: Size,
) -> Size {
  require first <= end <= batch_size

  var number = u32(students)
  for at in first..end {
    buckets.prefetch(Int(hashes.homes[at + lookahead]))
    edit bucket = buckets[Int(hashes.homes[at])]
    print = hashes.prints[at]
    free = free_entries(bucket)
    if free == 0 or likely_entries(bucket, print, position_mask) != 0 { return at }
    number +%= 1
    bucket[free.trailing_zeros() & 15] = print | number
  }

  end
}

// Adds words that are mostly for students whom it has.
fn Merger.add_known(edit self, words: [u64], hashes: Hashes) {
  var guesses = [u32(0); batch_size]
  guess_positions(@buckets, @position_mask, hashes, edit guesses[..words.size])
  var at: Size = 0
  while at < words.size {
    end = if @packing.width == 1 {
      merge_guessed(edit @pages, 1, 0, words, guesses, at)
    } else {
      merge_guessed(edit @pages, @packing.width, @packing.number_mask, words, guesses, at)
    }

    if end < words.size { @add_one(words[end], hashes.homes[end], hashes.prints[end]) }
    at = end + 1
  }
}

// A guess is any number at all if the bucket doesn't have the fingerprint.
simd fn guess_positions(
  buckets: [Bucket],
  position_mask: u32,
  hashes: Hashes,
  edit guesses: [u32],
) {
  require guesses.size <= batch_size

  for at, edit guess in guesses {
    buckets.prefetch(Int(hashes.homes[at + lookahead]))
    bucket = buckets[Int(hashes.homes[at])]
    print = hashes.prints[at]
    guess =
      bucket[likely_entries(bucket, print, position_mask).trailing_zeros() & 15] -% (print +% 1)
  }
}

// Merges words until one's guess is wrong, and returns that one.
inline fn merge_guessed(
  edit pages: [Page],
  width: Size,
  number_mask: u64,
  words: [u64],
  guesses: [u32; batch_size],
  first: Size,
) -> Size {
  require words.size <= batch_size

  for at in first..words.size {
    (word, guess) = (words[at], Int(guesses[at]))
    page = (guess >> page_bits) * width + Int((word >> key_bits) & number_mask)
    edit known = (pages.get(page) else return at).get(guess % page_size) else return at
    if key_of(known) != key_of(word) { return at }
    known |= word
  }

  words.size
}

// This is right for any word, and the other ways only save time.
simd fn Merger.add_one(edit self, word: u64, home: u32, print: u32) {
  var at = Int(home)
  loop {
    edit bucket = @buckets[at]
    var likely = likely_entries(bucket, print, @position_mask)
    while likely != 0 {
      position = Int(bucket[likely.trailing_zeros()] & @position_mask) - 1
      page = position / page_size * @packing.width + @packing.number_of(word)
      edit known = @pages[page][position % page_size]
      if key_of(known) == key_of(word) {
        known |= word
        return
      }

      likely &= likely - 1
    }

    free = free_entries(bucket)
    if free != 0 {
      bucket[free.trailing_zeros()] = print | u32(@size + 1)
      @push_students([word])
      return
    }

    at = if at + 1 == @buckets.size { 0 } else { at + 1 }
  }
}

// Each word is a new student's first.
fn Merger.push_students(edit self, words: [u64]) {
  var at: Size = 0
  while at < words.size {
    if @size % page_size == 0 { @start_group() }
    fitting = words[at..].first_items(page_size - @size % page_size)
    for number, edit page in @pages.last_items(@packing.width) {
      if @packing.width == 1 {
        page.extend(fitting)
        continue
      }

      for word in fitting {
        page.push(
          if @packing.number_of(word) == number { word } else { blank_word(key_of(word), number) }
        )
      }
    }

    at += fitting.size
    @size += fitting.size
  }
}

fn Merger.start_group(edit self) {
  for _ in 0..@packing.width {
    var page = @spare.take()
    page.clear()
    if @size > 0 { page.reserve_exact(page_size) }
    @pages.push(page)
  }
}
