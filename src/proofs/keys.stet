// Why an id reads back from its key, and why the table never has a name twice.
part of keys

proof fn key_reads_back(id: [u8]) {
  require is_number(id)
  claim 0 <= key_of_number(id) < first_name and number_id(key_of_number(id)) == id

  digits.read_back(id)
  digits.follow_a_one(value_of_digits(id, 10), id.size)
}

spec fn Names.spelling_for(self, name: Str) -> Spelling? {
  if spell(name) is some(spelling) { return spelling }
  if @long.position(name) is some(position) { spell_long(position) } else { none }
}

spec fn Names.text_of(self, spelling: Spelling) -> [u8] {
  if spelling[15] != is_long { return spelling[..min(Int(spelling[15]), 16)] }
  position = spelling.load_le64(0)
  if position < @long.size { @long.key_at(Int(position)).bytes } else { [] }
}

spec fn are_distinct(spellings: [Spelling]) -> Bool {
  every j in 0..spellings.size {
    every i in 0..j { spellings[i] != spellings[j] }
  }
}

spec fn are_found(spellings: [Spelling], wanted: [Spelling], found: [Key]) -> Bool {
  every at, key in found {
    at < wanted.size and spellings.get(key - first_name) == wanted[at]
  }
}

// A search that goes from `start` to `end`, and may wrap around, passes over this place.
spec fn is_passed(start: Int, end: Int, place: Int) -> Bool {
  if start <= end { start <= place < end } else { place >= start or place < end }
}

// Each place from the name's home up to `end` has some other name.
spec fn has_searched(places: [u32], spellings: [Spelling], spelling: Spelling, end: Int) -> Bool {
  0 <= end < places.size and every place in 0..places.size {
    if is_passed(start_of(places.size, spelling), end, place) {
      places[place] != 0 and spellings.get(Int(places[place]) - 1) != spelling
    }
  }
}

spec fn start_of(size: Int, spelling: Spelling) -> Int {
  opaque
  if Size.of(size) is some(fitting) { home(fitting, spelling) } else { 0 }
}

// It has each of the first `count` names, with no free place between that and its home.
spec fn is_table(places: [u32], spellings: [Spelling], count: Int) -> Bool {
  0 <= count <= spellings.size
    and places.size <= 1 << 48
    and places.size.is_power_of_two()
    and (every found in places { found <= count })
    and (every at in 0..count {
      any found in places { found == at + 1 }
    })
    and every end, found in places {
      found == 0 or every place in 0..places.size {
        not is_passed(start_of(places.size, spellings[Int(found) - 1]), end, place)
          or places[place] != 0
      }
    }
}

proof fn adds_next(places: [u32], spellings: [Spelling], at: Int, place: Int) {
  require is_table(places, spellings, at), at < spellings.size, are_distinct(spellings)
  require has_searched(places, spellings, spellings[at], place)
  require places[place] == 0 or spellings[Int(places[place]) - 1] == spellings[at]
  claim if u32.of(at + 1) is some(found) {
    is_table(places.with_item_at(place, found), spellings, at + 1)
  }
}

proof fn adds_last(places: [u32], spellings: [Spelling], spelling: Spelling, place: Int) {
  require is_table(places, spellings, spellings.size), are_distinct(spellings)
  require has_searched(places, spellings, spelling, place), places[place] == 0

  spec more = spellings + [spelling]
  claim are_distinct(more)
  claim if u32.of(more.size) is some(found) {
    is_table(places.with_item_at(place, found), more, more.size)
  }

  adds_next(places, more, spellings.size, place)
}
