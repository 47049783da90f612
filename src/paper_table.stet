// Finds a paper by the text between a row's student and its mark, such as ",Maths,exam,A,", in one
// probe. A text's hash picks a group, and the group's displacement moves its texts to entries that
// no others have. A paper that's left out is only slower to read.
import masks
import random
import cpu/simd
import ./mark_rows { Format }
import ./packing { Field }
import ./slots

// Texts are looked up this many at a time.
pub const batch_size = 64
const lanes = 16

// A text is padded with zeros to one of these numbers of 8-byte words.
pub const short_words = 4
pub const long_words = 8

// Each byte of a text is first xored with a newline, which no line has, so none looks like padding.
pub const newlines: u64 = 0x0a0a_0a0a_0a0a_0a0a

// What's known about a paper, in two numbers that a vector lane can take apart.
// - `marks` has the slot for a raw mark of 0, and then the least raw mark that's too high. That's 0
//   for a blank version, which only an absence can have.
// - `place` has the position of the course, and then the word and shift of the component's field.
pub inline fn first_slot(marks: u32) -> u32 { marks >> 16 }
pub inline fn raw_limit(marks: u32) -> u32 { marks & 0xffff }
pub inline fn course_of(place: u32) -> u32 { place >> 14 }
pub inline fn word_of(place: u32) -> u32 { (place >> 6) & 255 }
pub inline fn shift_of(place: u32) -> u32 { place & 63 }

// Returns none if they don't fit.
fn pack_facts(course: Size, field: Field, first: Int, limit: Int) -> u64? {
  if first >= 1 << 16 or limit >= 1 << 16 or course >= 1 << 18 or field.word >= 1 << 8 {
    return none
  }

  u64((first << 16) | limit) | (u64((course << 14) | (field.word << 6) | field.shift) << 32)
}

// An entry is unused if it has no facts.
type Entry<n> { text: [u64; n], facts: u64 }

// A hash multiplies each half of each word by its own odd number.
type Seeds = [u32; 2 * long_words]

type Shift = Int where 0 <= it < 32

pub type Table<n> { seeds: Seeds, shift: Shift, displacements: List<u32>, entries: List<Entry<n>> }

pub type PaperTable = short(Table<short_words>) | long(Table<long_words>)

pub fn PaperTable.new(format: Format) -> PaperTable {
  papers = list_papers(format)
  if papers.all(((text, _)) => text.size <= 8 * short_words) {
    :short(make_table<short_words>(papers))
  } else {
    :long(make_table<long_words>(papers))
  }
}

// Returns each paper's text and facts.
fn list_papers(format: Format) -> List<(Text, u64)> {
  var papers = List<(Text, u64)>()
  for number, course in format.courses {
    for at, component in course.components {
      var versions: List<(Str, Int, Int)> = [("", 0, 0)]
      for paper, known in component.papers {
        first = slots.of_mark(component, paper, 0)
        versions.push((known.version, first, Int(known.curve.full_marks()) + 1))
      }

      for (version, first, limit) in versions {
        text = text_of([course.name, component.name, version]) else continue
        facts = pack_facts(number, format.packings[number].fields[at], first, limit) else continue
        papers.push((text, facts))
      }
    }
  }

  papers
}

// Returns none if the text is too long, or if a row couldn't have these cells just as they are.
fn text_of(cells: [Str]) -> Text? {
  if cells.any(cell => cell.find_in(ascii_set(",\"\r\n")) is not none or cell != cell.trim()) {
    return none
  }

  text = ",{cells[0]},{cells[1]},{cells[2]},"
  if text.size <= 8 * long_words { text } else { none }
}

const max_attempts = 16

fn make_table<n>(papers: [(Text, u64)]) -> Table<n> {
  wanted = papers.map(((text, facts)) => {
    var words = [u64(0); n]
    for at, piece in text.bytes.chunks(8).list() {
      words[at] = piece.load_le64_padded() ^ (newlines >> (64 - 8 * piece.size))
    }

    Entry { text: words, facts }
  })

  // No text matches an unused entry, since none has padding at its start and not at its end.
  var unused = Entry { text: [u64(0); n], facts: 0 }
  unused.text[n - 1] = 1
  bits = (wanted.size * 3 / 2 + 1).bit_width()
  var generator = random.new(0), attempt = 0
  loop {
    var seeds: Seeds = [0; 2 * long_words]
    for edit seed in seeds { seed = u32(generator.below(1 << 32)) | 1 }

    var found = Table {
      seeds,
      shift: 32 - bits,
      displacements: List.filled(1 << bits, u32(0)),
      entries: List.filled(1 << bits, unused),
    }

    attempt += 1
    if found.place(wanted) or attempt == max_attempts { return found }
  }
}

// Returns false if any paper was left out.
fn Table.place(edit self, wanted: [Entry<n>]) -> Bool {
  var groups = Map<u32, Map<u32, Size>>()
  for at, entry in wanted {
    hash = hash_of(entry.text, @seeds)
    groups.get_or_insert(@group_of(hash), Map())[@spot_of(hash)] = at
  }

  // The largest groups are the hardest to fit, so they go first.
  var placed = 0
  for group in groups.keys().sorted_by(group => -groups[group].size) {
    members = groups[group]
    for displacement in 0..@entries.size {
      if members.any((spot, _) => @entries[Int(spot) ^ displacement].facts != 0) { continue }
      for spot, at in members { @entries[Int(spot) ^ displacement] = wanted[at] }

      @displacements[Int(group)] = u32(displacement)
      placed += members.size
      break
    }
  }

  placed == wanted.size
}

inline fn hash_of<n>(text: [u64; n], seeds: Seeds) -> u32 {
  var hash: u32 = 0
  for word in 0..n {
    hash +%= u32.wrap(text[word]) *% seeds[2 * word]
      +% u32.wrap(text[word] >> 32) *% seeds[2 * word + 1]
  }

  hash
}

inline fn Table.group_of(self, hash: u32) -> u32 { hash >> @shift }

inline fn Table.spot_of(self, hash: u32) -> u32 { (hash.rotate_left(16) *% 0x85eb_ca6b) >> @shift }

// A batch of texts, and what's found for them.
pub type Scratch<n> {
  pub texts: [[u64; n]; batch_size],
  hashes: [u32; batch_size],
  spots: [u32; batch_size],
  pub readonly facts: [u64; batch_size],
}

pub fn Scratch.new<n>() -> Scratch<n> {
  Scratch {
    texts: [[0; n]; batch_size],
    hashes: [0; batch_size],
    spots: [0; batch_size],
    facts: [0; batch_size],
  }
}

// This is `hash_of`, with a text in each lane.
inline fn Scratch.hash(edit self, seeds: Seeds) {
  for at in 0..batch_size by lanes {
    var hash = [u32(0); lanes]
    for word in 0..n {
      var low = [u32(0); lanes], high = [u32(0); lanes]
      for k in 0..lanes {
        (low[k], high[k]) = (u32.wrap(@texts[at + k][word]), u32.wrap(@texts[at + k][word] >> 32))
      }

      for k in 0..lanes {
        hash[k] +%= low[k] *% seeds[2 * word] +% high[k] *% seeds[2 * word + 1]
      }
    }

    for k in 0..lanes { @hashes[at + k] = hash[k] }
  }
}

// Looks up a batch's facts, and returns a bit for each text that isn't in the table.
pub inline fn Table.find(self, edit batch: Scratch<n>) -> u64 {
  // If the rows come paper by paper, nearly all are the same as the first, which is quick to check.
  first = batch.texts[0]
  if batch.texts[batch_size / 2] != first or batch.texts[batch_size - 1] != first {
    return @find_all(edit batch)
  }

  var others = differences(batch.texts, first)
  if others.count_ones() > max_others { return @find_all(edit batch) }

  facts = @find_one(first) else return @find_all(edit batch)
  batch.facts = [facts; batch_size]
  var unknown: u64 = 0
  while others != 0 {
    at = others.trailing_zeros()
    if @find_one(batch.texts[at]) is some(own) {
      batch.facts[at] = own
    } else {
      unknown |= u64(1) << at
    }

    others &= others - 1
  }

  unknown
}

// The most texts in a batch that it's worth looking up one at a time.
const max_others = 6

// Returns a bit for each text that isn't `expected`.
inline fn differences<n>(texts: [[u64; n]; batch_size], expected: [u64; n]) -> u64 {
  var all = [u64(0); n]
  for text in texts {
    for k in 0..n { all[k] |= text[k] ^ expected[k] }
  }

  var bits: u64 = 0
  if all == [0; n] { return 0 }
  for at in 0..batch_size by lanes {
    var own = [u64(0); lanes]
    for word in 0..n {
      for k in 0..lanes { own[k] |= texts[at + k][word] ^ expected[word] }
    }

    bits |= u64(masks.bitmask_x16(k => own[k] != 0)) << at
  }

  bits
}

fn Table.find_one(self, text: [u64; n]) -> u64? {
  hash = hash_of(text, @seeds)
  entry = @entries[Int(@spot_of(hash) ^ @displacements[Int(@group_of(hash))])]
  if entry.text == text { entry.facts } else { none }
}

simd fn Table.find_all(self, edit batch: Scratch<n>) -> u64 {
  simd.enable_gathers()
  batch.hash(@seeds)
  for at in 0..batch_size by lanes {
    var group = [u32(0); lanes], displacement = [u32(0); lanes]
    for k in 0..lanes { group[k] = @group_of(batch.hashes[at + k]) }
    for k in 0..lanes { displacement[k] = @displacements[Int(group[k])] }
    for k in 0..lanes {
      batch.spots[at + k] = @spot_of(batch.hashes[at + k]) ^ displacement[k]
    }
  }

  var difference = [u64(0); n]
  for at in 0..batch_size {
    entry = @entries[Int(batch.spots[at])]
    for k in 0..n { difference[k] |= entry.text[k] ^ batch.texts[at][k] }
    batch.facts[at] = entry.facts
  }

  var unknown: u64 = 0
  if difference != [0; n] {
    for at in 0..batch_size {
      unknown |= u64(Int(@entries[Int(batch.spots[at])].text != batch.texts[at])) << at
    }
  }

  unknown
}
