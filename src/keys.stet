// A key is a 28-bit number that stands for a student's id. An id of up to eight digits can be
// worked out from its key. Any other id is a name, whose key gives its position in a set of names.
pub const key_bits = 28
pub const key_mask: u64 = (1 << key_bits) - 1

pub type Key = Int where 0 <= it < 1 << key_bits

pub const max_digits = 8

// Eight digits are their own key. A shorter id comes after those, with a 1 in front of it to keep
// its leading zeros.
pub const first_short = 100_000_000
pub const first_name = 120_000_000

// What's added to the value of an id that has this many digits.
pub fn offset(digits: Size) -> Int {
  require 1 <= digits <= max_digits

  if digits == max_digits { 0 } else { first_short + Int(10).pow(digits) }
}

fn of_number(id: Str) -> Key? {
  if id.is_empty() or id.size > max_digits { return none }
  offset(id.size) + (try id.parse_digits(10))
}

pub type Names { pub readonly ids: Set<Text> }

pub fn Names.new() -> Names { Names { ids: Set() } }

// Returns none for a name that hasn't been added.
pub fn Names.find(self, id: Str) -> Key? {
  of_number(id) else Key.of(first_name + (try @ids.position(id)))
}

// Returns none if there are no keys left.
pub fn Names.add(edit self, id: Str) -> Key? {
  if @find(id) is some(key) { return key }
  key = try Key.of(first_name + @ids.size)
  @ids.add(id)
  key
}

pub fn Names.id(self, key: Key) -> Text {
  if key < first_short { return key.zero_pad(max_digits) }
  if key < first_name { return "{key - first_short}"[1..] }
  @ids.key_at(key - first_name)
}
