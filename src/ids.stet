// What a student's id may hold. A character that can't be seen would split a student in two.

pub fn first_invisible(id: [u8]) -> Char? {
  // This settles most ids without decoding them.
  if id.all(byte => byte is ' '..='~') { return none }

  text = id.utf8() else panic("an id was text when it was read")
  for char in text.chars {
    if is_invisible(Int(char)) { return char }
  }

  none
}

table is_invisible(code: Int) -> Bool {
  0..=0x1f or 0x7f..=0x9f          => true  // The control characters.
  0x2000..=0x200f or 0x2028..=0x202f or 0x205f..=0x206f => true
  0xa0 or 0xad or 0x3000 or 0xfeff => true
  else                             => false
}
