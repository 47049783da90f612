// Builds a course's roll, by finding the student that each word belongs to.
//
// One hash table for a large course would miss the cache at nearly every word. So the words are
// dealt into hands by their keys, and each hand is merged by itself in a small table. Replaying the
// deal then puts the students back in the order that they first appeared.
//
// Two marks in the same slot are merged into nonsense. The caller finds that out afterwards, since
// the roll then has fewer marks than there were rows.
import ./keys { key_bits, key_mask }
import ./packing { Packing, blank_word, key_of }
import ./roll { Page, page_size }

const max_hands = 256
const students_per_hand = 4096

// How far ahead in a hand to fetch, since there are too many for the processor to follow.
const lookahead = 8

type HandBits = Int where 0 <= it <= 8

// Once a hand is merged, `words` has each student's together. A student's gap is how many words
// were dealt to the hand after the previous student's first, up to and including their own first.
type Hand { words: List<u64> = [], gaps: List<u32> = [] }

pub type Merger {
  packing: Packing,
  hand_bits: HandBits,
  hands: List<Hand>,
  deal: List<u8> = [],  // The hand that each word went to.
}

// Makes a merger that has the words of `pages`, and expects `times` as many in all.
pub fn Merger.of(packing: Packing, take pages: List<Page>, times: Size = 1) -> Merger {
  size = pages.sum(page => page.size)
  hand_bits = min(size / students_per_hand, max_hands - 1).bit_width()
  var merger = Merger { packing, hand_bits, hands: List.filled(1 << hand_bits, Hand {}) }
  share = (size * times) >> hand_bits
  for edit hand in merger.hands { hand.words.reserve_exact(share + share / 8) }

  merger.deal.reserve_exact(size * times + size / 8)
  for page in take pages { merger.add(page) }

  merger
}

// The highest bits pick a hand, and those below them a place in its table.
const golden: u32 = 0x9e37_79b1
inline fn hash(word: u64) -> u32 { u32.wrap(word & key_mask) *% golden }

pub fn Merger.add(edit self, words: [u64]) {
  first = @deal.size
  @deal.grow_by(words.size, 0)
  pick_hands(words, @hand_bits, edit @deal[first..])
  deal_out(words, @deal[first..], edit @hands)
}

simd fn pick_hands(words: [u64], hand_bits: HandBits, edit deal: [u8]) {
  require deal.size == words.size

  for at, word in words { deal[at] = u8.wrap((hash(word) >> 24) >> (8 - hand_bits)) }
}

fn deal_out(words: [u64], deal: [u8], edit hands: [Hand]) {
  require deal.size == words.size

  for at, word in words {
    edit hand = hands[Int(deal[at])].words
    hand.prefetch(hand.size + lookahead)
    hand.push(word)
  }
}

// Returns the pages of the roll.
pub fn Merger.finish(take self) -> List<Page> {
  var table = Table {}
  for edit hand in @hands {
    if @packing.width == 1 {
      table.merge(edit hand, @hand_bits, 1, 0)
    } else {
      table.merge(edit hand, @hand_bits, @packing.width, @packing.number_mask)
    }
  }

  var replay = Replay {}, pages = List<Page>()
  for at, hand in @hands { replay.waits[at] = hand.gaps[0] }

  students = @hands.sum(hand => hand.gaps.size - 1)
  for first in 0..students by page_size {
    size = min(page_size, students - first)
    for _ in 0..@packing.width { pages.push(List.filled(size, u64(0))) }

    if @packing.width == 1 {
      replay.fill(@deal, @hands, edit pages.last_items(1), 1)
    } else {
      replay.fill(@deal, @hands, edit pages.last_items(@packing.width), @packing.width)
    }
  }

  pages
}

// Room to merge a hand in. A place is 0, or else a student's position plus 1.
type Table { places: List<u32> = [], words: List<u64> = [], gaps: List<u32> = [] }

inline fn Table.merge(
  edit self,
  edit hand: Hand,
  hand_bits: HandBits,
  width: Size,
  number_mask: u64,
) {
  // It's never more than half full, and is emptier if it can be and stay in the cache.
  count = hand.words.size
  bits = max(2 * count, min(8 * count, (1 << 15) - 1)).bit_width()
  @places.clear()
  @places.grow_to(1 << bits, 0)
  @gaps.grow_to(count + 1, 0)

  edit places = @places[..]
  edit gaps = @gaps[..]
  dealt = hand.words[..]
  multiplier = golden <<% hand_bits
  var students: u32 = 0, previous = -1
  for at, word in dealt {
    dealt.prefetch(at + 128)
    number = Int((word >> key_bits) & number_mask)
    var place = Int(u32.wrap(word & key_mask) *% multiplier) >> (32 - bits)
    loop {
      found = Int(places[place])
      if found == 0 {
        first = Int(students) * width
        if first + width > @words.size { @words.grow_to(2 * first + width, 0) }
        for other in 0..width { @words[first + other] = blank_word(key_of(word), other) }
        @words[first + number] = word
        gaps[Int(students)] = u32(at - previous)
        previous = at
        students += 1
        places[place] = students
        break
      }

      edit known = @words[(found - 1) * width + number]
      if key_of(known) == key_of(word) {
        known |= word
        break
      }

      place = (place + 1) & (places.size - 1)
    }
  }

  // The last gap is too long ever to end.
  gaps[Int(students)] = u32(count - previous)
  hand.gaps = copy gaps[..Int(students) + 1]
  hand.words = copy @words[..Int(students) * width]
}

// `at` is a position in the deal. Each hand has a next student, and a number of words to wait for.
type Replay {
  at: Size = 0,
  next: [u32; max_hands] = [0; max_hands],
  waits: [u32; max_hands] = [0; max_hands],
}

// Fills a group with the next students to appear.
inline fn Replay.fill(edit self, deal: [u8], hands: [Hand], edit group: [Page], width: Size) {
  var at = @at
  for student in 0..group[0].size {
    var dealt = Int(deal[at])
    while @waits[dealt] > 1 {
      @waits[dealt] -= 1
      at += 1
      dealt = Int(deal[at])
    }

    (hand, next) = (hands[dealt], Int(@next[dealt]))
    hand.words.prefetch(next * width + lookahead)
    hand.gaps.prefetch(next + 2 * lookahead)
    for number in 0..width { group[number][student] = hand.words[next * width + number] }
    @waits[dealt] = hand.gaps[next + 1]
    @next[dealt] += 1
    at += 1
  }

  @at = at
}
