// A key is a 28-bit number that stands for a student's id. An id of up to eight digits can be
// worked out from its key. Any other id is a name, whose key gives its position in a set of names.
pub const key_bits = 28
pub const key_mask: u64 = (1 << key_bits) - 1

pub type Key = Int where 0 <= it < 1 << key_bits

pub const max_digits = 8

// Eight digits are their own key. A shorter id comes after those, with a 1 in front of it to keep
// its leading zeros.
pub const first_short = 100_000_000
pub const first_name = 120_000_000

// What's added to the value of an id that has this many digits.
pub fn offset(digits: Size) -> Int {
  require 1 <= digits <= max_digits

  if digits == max_digits { 0 } else { first_short + Int(10).pow(digits) }
}

fn of_number(id: Str) -> Key? {
  if id.is_empty() or id.size > max_digits { return none }
  offset(id.size) + (try id.parse_digits(10))
}

// A name of up to 15 bytes, and then its size. A longer name is kept apart, so this has its
// position among those, and then `is_long`.
type Spelling = [u8; 16]
const is_long = 255

// `places` is a hash table that's at most half full. A place is 0, or else a position plus 1.
pub type Names {
  spellings: List<Spelling> = [],
  places: List<u32> = [0],
  long: Set<Text> = Set(),
  queue: List<Spelling> = [],
}

pub fn Names.new() -> Names { Names {} }

pub fn Names.is_empty(self) -> Bool { @spellings.is_empty() }

// Returns none for a name that hasn't been added.
pub fn Names.find(self, id: Str) -> Key? {
  if of_number(id) is some(key) { return key }
  found = @places[@place_of(spell(id) else spell_long(try @long.position(id)))]
  if found == 0 { none } else { first_name + Int(found) - 1 }
}

// Returns none if there are no keys left.
pub fn Names.add(edit self, id: Str) -> Key? {
  of_number(id) else (try @add_all([@spelling_of(id)]))[0]
}

// Like `add`, but a name's key only stands in for the one that `add_queued` gives it later. Looking
// up many at once is several times as fast.
pub fn Names.enqueue(edit self, id: Str) -> Key? {
  if of_number(id) is some(key) { return key }
  @queue.push(@spelling_of(id))
  Key.of(first_name + @queue.size - 1)
}

// Returns the keys to use in place of those that `enqueue` gave to names, from `first_name` up.
pub fn Names.add_queued(edit self) -> List<Key>? { @add_all(@queue.take()) }

// Returns the keys to use in place of those that `other` gave to names, from `first_name` up.
pub fn Names.add_from(edit self, other: Names) -> List<Key>? {
  @add_all(other.spellings.map(spelling => {
    if spelling[15] == is_long { @spelling_of(other.long_name(spelling)) } else { spelling }
  }))
}

// The key has to be a name's.
pub fn Names.name(self, key: Key) -> [u8] {
  spelling = @spellings[key - first_name]
  if spelling[15] == is_long { @long_name(spelling) } else { spelling[..spelling[15]] }
}

pub fn Names.id(self, key: Key) -> Text {
  if key < first_short { return key.zero_pad(max_digits) }
  if key < first_name { return "{key - first_short}"[1..] }
  @name(key).utf8() else panic("a name was text when it was added")
}

fn spell(name: Str) -> Spelling? {
  if name.size > 15 { return none }
  var spelling: Spelling = [0; 16]
  spelling[..name.size].copy_from(name)
  spelling[15] = u8(name.size)
  spelling
}

fn spell_long(position: Size) -> Spelling {
  var spelling: Spelling = [0; 16]
  spelling.store_le64(0, u64(position))
  spelling[15] = is_long
  spelling
}

fn Names.long_name(self, spelling: Spelling) -> Str { @long.key_at(Int(spelling.load_le64(0))) }

fn Names.spelling_of(edit self, name: Str) -> Spelling {
  if spell(name) is some(spelling) { return spelling }
  if @long.position(name) is some(position) { return spell_long(position) }
  @long.add(name)
  spell_long(@long.size - 1)
}

const lookahead = 8

fn Names.add_all(edit self, wanted: [Spelling]) -> List<Key>? {
  var found = List<Key>()
  for at, spelling in wanted {
    if 2 * @spellings.size + 2 > @places.size { @grow() }
    if wanted.get(at + 2 * lookahead) is some(later) { @places.prefetch(@home(later)) }
    if wanted.get(at + lookahead) is some(next) {
      @spellings.prefetch(Int(@places[@home(next)]) - 1)
    }

    place = @place_of(spelling)
    if @places[place] == 0 {
      if Key.of(first_name + @spellings.size) is none { return none }
      @spellings.push(spelling)
      @places[place] = u32(@spellings.size)
    }

    found.push(first_name + Int(@places[place]) - 1)
  }

  found
}

fn Names.grow(edit self) {
  @places = List.filled(4 * @places.size, u32(0))
  for at, spelling in @spellings {
    if @spellings.get(at + 2 * lookahead) is some(later) { @places.prefetch(@home(later)) }
    @places[@place_of(spelling)] = u32(at + 1)
  }
}

inline fn Names.home(self, spelling: Spelling) -> Size {
  first = spelling.load_le64(0) *% 0x9e37_79b9_7f4a_7c15
  hash = (first ^ (first >> 32) ^ spelling.load_le64(8)) *% 0xd6e8_feb8_6659_fd93
  Size(hash.mul_high(u64(@places.size)))
}

// Returns the place that has a name, or else the free one where it belongs.
inline fn Names.place_of(self, spelling: Spelling) -> Size {
  var place = @home(spelling)
  while @places[place] != 0 and @spellings[Int(@places[place]) - 1] != spelling {
    place = (place + 1) & (@places.size - 1)
  }

  place
}
