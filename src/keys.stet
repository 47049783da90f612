// A key is a 28-bit number that stands for a student's id. An id of up to eight digits can be
// worked out from its key. Any other id is a name, whose key gives its position in a set of names.
part proofs/keys

import ./digits

pub const key_bits = 28
pub const key_mask: u64 = (1 << key_bits) - 1

pub type Key = Int where 0 <= it < 1 << key_bits

pub const max_digits = 8

// Eight digits are their own key. A shorter id comes after those, with a 1 in front of it to keep
// its leading zeros.
pub const first_short = 100_000_000
pub const first_name = 120_000_000

// What's added to the value of an id that has this many digits.
pub fn offset(size: Size) -> Int {
  require 1 <= size <= max_digits
  claim result == if size == max_digits { 0 } else { first_short + pow10(size) }

  if size == max_digits { 0 } else { first_short + Int(10).pow(size) }
}

spec fn is_number(id: [u8]) -> Bool {
  1 <= id.size <= max_digits and every byte in id { digit_of(byte) < 10 }
}

// The id that a key below `first_name` stands for.
pub spec fn number_id(key: Key) -> [u8] {
  if key < first_short { digits.digits(key, max_digits) } else { decimal(key - first_short)[1..] }
}

spec fn key_of_number(id: [u8]) -> Int {
  value_of_digits(id, 10) + if id.size == max_digits { 0 } else { first_short + pow10(id.size) }
}

fn of_number(id: Str) -> Key? {
  claim if is_number(id) { result == key_of_number(id) } else { result is none }

  if id.is_empty() or id.size > max_digits { return none }
  offset(id.size) + (try id.parse_digits(10))
}

// A name of up to 15 bytes, and then its size. A longer name is kept apart, so this has its
// position among those, and then `is_long`.
type Spelling = [u8; 16]
const is_long = 255

// `places` is a hash table that's at most half full. A place is 0, or else a position plus 1.
pub type Names {
  spellings: List<Spelling> = [],
  places: List<u32> = [0],
  long: Set<Text> = Set(),
  queue: List<Spelling> = [],
}
  claim are_distinct(@spellings) and is_table(@places, @spellings, @spellings.size)

// Whether this id has this key.
pub spec fn Names.gives(self, id: Str, key: Int) -> Bool {
  if is_number(id) { return key == key_of_number(id) }
  @spellings.get(key - first_name) is some(spelling) and @spelling_for(id) == spelling
}

// The same, for a key that's only a stand-in.
pub spec fn Names.has_queued(self, id: Str, key: Int) -> Bool {
  if is_number(id) { return key == key_of_number(id) }
  @queue.get(key - first_name) is some(spelling) and @spelling_for(id) == spelling
}

// Names have only been added, so every id keeps its key.
pub spec fn Names.extends(self, earlier: Names) -> Bool {
  earlier.spellings.is_prefix_of(@spellings) and every name: Text {
    earlier.long.position(name) is none or @long.position(name) == earlier.long.position(name)
  }
}

// Two ids have the same key if they're the same text, and only then. So 7 isn't 007.
pub proof fn one_key_each(names: Names, id: Str, key: Int, other_id: Str, other_key: Int) {
  require names.gives(id, key), names.gives(other_id, other_key)
  claim (id == other_id) == (key == other_key)

  if is_number(id) { key_reads_back(id) }
  if is_number(other_id) { key_reads_back(other_id) }
}

pub proof fn keys_are_kept(earlier: Names, later: Names, id: Str, key: Int) {
  require later.extends(earlier), earlier.gives(id, key)
  claim later.gives(id, key)
}

pub fn Names.new() -> Names { Names {} }

pub fn Names.is_empty(self) -> Bool { @spellings.is_empty() }

pub fn Names.any(self, passes: fn([u8]) -> Bool) -> Bool {
  for at in 0..@spellings.size {
    if passes(@name(first_name + at)) { return true }
  }

  false
}

// Returns none for a name that hasn't been added.
pub fn Names.find(self, id: Str) -> Key? {
  claim every key: Key { @gives(id, key) == (result == key) }

  if of_number(id) is some(key) { return key }
  spelling = spell(id) else spell_long(try @long.position(id))
  place = place_of(@places, @spellings, spelling)
  found = @places[place]
  if found == 0 { none } else { first_name + Int(found) - 1 }
}

// Returns none if there are no keys left.
pub fn Names.add(edit self, id: Str) -> Key? {
  claim @extends(old self) and (if result is some(key) { @gives(id, key) })

  of_number(id) else (try @add_all([@spelling_of(id)]))[0]
}

// Like `add`, but a name's key only stands in for the one that `add_queued` gives it later. Looking
// up many at once is several times as fast.
pub fn Names.enqueue(edit self, id: Str) -> Key? {
  claim @extends(old self) and (old @queue).is_prefix_of(@queue)
  claim if result is some(key) { @has_queued(id, key) }

  if of_number(id) is some(key) { return key }
  @queue.push(@spelling_of(id))
  Key.of(first_name + @queue.size - 1)
}

// Returns the keys to use in place of those that `enqueue` gave to names, from `first_name` up.
pub fn Names.add_queued(edit self) -> List<Key>? {
  claim @extends(old self)
  claim if result is some(new_keys) {
    every id: Text {
      every at, key in new_keys {
        if not is_number(id) and (old self).has_queued(id, first_name + at) { @gives(id, key) }
      }
    }
  }

  @add_all(@queue.take())
}

// Returns the keys to use in place of those that `other` gave to names, from `first_name` up.
pub fn Names.add_from(edit self, other: Names) -> List<Key>? {
  claim @extends(old self)
  claim if result is some(new_keys) {
    every id: Text {
      every at, key in new_keys {
        if not is_number(id) and other.gives(id, first_name + at) { @gives(id, key) }
      }
    }
  }

  var wanted = List<Spelling>()
  for at, spelling in other.spellings {
    invariant @extends(old self) and wanted.size == at
    invariant every id: Text {
      every i, own in wanted {
        if other.spelling_for(id) == other.spellings[i] { @spelling_for(id) == own }
      }
    }

    wanted.push(
      if spelling[15] == is_long { @spelling_of(other.long_name(spelling)) } else { spelling }
    )
  }

  @add_all(wanted)
}

// The key has to be a name's.
pub fn Names.name(self, key: Key) -> [u8] {
  claim result == @id_of(key)

  spelling = @spellings[key - first_name]
  if spelling[15] == is_long { @long_name(spelling) } else { spelling[..spelling[15]] }
}

// The id that a key stands for.
pub spec fn Names.id_of(self, key: Key) -> [u8] {
  if key < first_name { return number_id(key) }
  if @spellings.get(key - first_name) is some(spelling) { @text_of(spelling) } else { [] }
}

pub proof fn id_reads_back(names: Names, id: Str, key: Key) {
  require names.gives(id, key)
  claim names.id_of(key) == id.bytes

  if is_number(id) { key_reads_back(id) }
}

pub fn Names.id(self, key: Key) -> Text {
  claim result.bytes == @id_of(key)

  proof if key < first_short { digits.are_zero_padded(key, max_digits) }
  if key < first_short { return key.zero_pad(max_digits) }
  if key < first_name { return "{key - first_short}"[1..] }
  @name(key).utf8() else panic("a name was text when it was added")
}

fn spell(name: Str) -> Spelling? {
  claim (result is none) == (name.size > 15)
  claim if result is some(found) { found[15] == name.size and found[..name.size] == name.bytes }
  claim never panics

  if name.size > 15 { return none }
  var spelling: Spelling = [0; 16]
  spelling[..name.size].copy_from(name)
  spelling[15] = u8(name.size)
  spelling
}

fn spell_long(position: Size) -> Spelling {
  claim result[15] == is_long and result.load_le64(0) == position
  claim never panics

  var spelling: Spelling = [0; 16]
  spelling.store_le64(0, u64(position))
  spelling[15] = is_long
  spelling
}

fn Names.long_name(self, spelling: Spelling) -> Str { @long.key_at(Int(spelling.load_le64(0))) }

fn Names.spelling_of(edit self, name: Str) -> Spelling {
  claim @extends(old self) and @queue == old @queue and @spelling_for(name) == result

  if spell(name) is some(spelling) { return spelling }
  if @long.position(name) is some(position) { return spell_long(position) }
  @long.add(name)
  spell_long(@long.size - 1)
}

const lookahead = 8

fn Names.add_all(edit self, wanted: [Spelling]) -> List<Key>? {
  claim (old @spellings).is_prefix_of(@spellings) and identical(@long, old @long)
  claim if result is some(found) {
    found.size == wanted.size and are_found(@spellings, wanted, found)
  }

  var found = List<Key>()
  for at, spelling in wanted {
    if 2 * @spellings.size + 2 > @places.size { @places = table_of(@spellings, 4 * @places.size) }
    if wanted.get(at + 2 * lookahead) is some(later) { @places.prefetch(home(@places.size, later)) }
    if wanted.get(at + lookahead) is some(next) {
      @spellings.prefetch(Int(@places[home(@places.size, next)]) - 1)
    }

    place = place_of(@places, @spellings, spelling)
    if @places[place] == 0 {
      if Key.of(first_name + @spellings.size) is none { return none }
      proof adds_last(@places, @spellings, spelling, place)
      @spellings.push(spelling)
      @places[place] = u32(@spellings.size)
    }

    found.push(first_name + Int(@places[place]) - 1)
  }

  found
}

fn table_of(spellings: [Spelling], size: Size) -> List<u32> {
  proved require are_distinct(spellings), size.is_power_of_two()
  claim is_table(result, spellings, spellings.size)

  var places = List.filled(size, u32(0))
  for at, spelling in spellings {
    if spellings.get(at + 2 * lookahead) is some(later) {
      places.prefetch(home(places.size, later))
    }

    place = place_of(places, spellings, spelling)
    places[place] = u32(at + 1)
  }

  places
}

inline fn home(size: Size, spelling: Spelling) -> Size {
  claim result < size or size == 0
  claim never panics

  first = spelling.load_le64(0) *% 0x9e37_79b9_7f4a_7c15
  hash = (first ^ (first >> 32) ^ spelling.load_le64(8)) *% 0xd6e8_feb8_6659_fd93
  Size(hash.mul_high(u64(size)))
}

// Returns the place that has a name, or else the free one where it belongs.
inline fn place_of(places: [u32], spellings: [Spelling], spelling: Spelling) -> Size {
  proved require places.size.is_power_of_two()
  claim has_searched(places, spellings, spelling, result)
  claim places[result] == 0 or spellings[Int(places[result]) - 1] == spelling

  var place = home(places.size, spelling)
  while places[place] != 0 and spellings[Int(places[place]) - 1] != spelling {
    invariant has_searched(places, spellings, spelling, place)

    place = (place + 1) & (places.size - 1)
  }

  place
}
