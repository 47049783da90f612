// Why the printer's tricks with words give a number's decimal digits.
part of printer

spec fn four_bytes(number: Int) -> Int {
  0x3030_3030
    + number / 1000
    + ((number / 100 % 10) << 8)
    + ((number / 10 % 10) << 16)
    + ((number % 10) << 24)
}

proof fn splits_pairs(high: u32, low: u32) {
  require high < 100, low < 100

  spec pairs = high | (low <<% 16)
  spec tens = ((pairs *% 103) >> 10) & 0x000f_000f
  claim (tens | ((pairs -% 10 *% tens) <<% 8) | 0x3030_3030)
    == 0x3030_3030
      + high / 10
      + ((high % 10) << 8)
      + ((low / 10) << 16)
      + ((low % 10) << 24) by bits
}

proof fn splits_digits(number: Int, high: Int, low: Int) {
  require number >= 0, high >= 0, low >= 0
  decreases low
  claim digits(number, high + low)
    == digits(number / pow10(low), high) + digits(number % pow10(low), low)

  if low > 0 { splits_digits(number / 10, high, low - 1) }
}

proof fn joins_halves(number: u32) {
  require number < first_short

  spec high = four_bytes(number / 10_000)
  spec low = four_bytes(number % 10_000)
  claim bytes_of(u64(high) | (u64(low) << 32)) == digits(number, 8)
}

proof fn places_point(all: u64, size: Int, text: u64) {
  require 1 <= size <= 4
  require text
    == ((all <<% 16) >> (64 - 8 * size))
      | (('.' | ((all >> 48) << 8)) << (8 * size))
      | (u64(size + 3) << 56)
  claim text >> 56 == size + 3 by { cases size }
  claim bytes_of(text)[..size + 3] == bytes_of(all)[6 - size..6] + "." + bytes_of(all)[6..] by {
    cases size
  }
}

// A number that has this many digits is the end of any longer padding of it.
proof fn ends_padding(number: Int, size: Int, width: Int) {
  require 1 <= size <= width, 0 <= number < pow10(size), size == 1 or number >= pow10(size - 1)
  decreases size
  claim digits(number, width)[width - size..] == decimal(number)

  if size > 1 { ends_padding(number / 10, size - 1, width - 1) }
}

proof fn is_shown(mark: Mark, size: Int) {
  require size == 1 + Int(mark >= 1000) + Int(mark >= 10_000) + Int(mark >= 100_000)
  claim digits(mark, 8)[6 - size..6] + "." + digits(mark, 8)[6..] == shown(mark)

  splits_digits(mark, 6, 2)
  ends_padding(mark / 100, size, 6)
  are_zero_padded(mark % 100, 2)
}

proof fn skips_to_id(number: Int, all: u64, skipped: Int) {
  require 0 <= number < first_short, bytes_of(all) == digits(number, 8)
  require skipped == (all ^ zeros).trailing_zeros() / 8 + 1, skipped < 8
  claim bytes_of(all >> (8 * skipped))[..8 - skipped] == decimal(number)[1..]

  are_zero_padded(number, 8)
  prove byte_of(all, skipped - 1) != '0' and every at in 0..skipped - 1 { byte_of(all, at) == '0' }

  prove decimal(number).size == 9 - skipped
  prove bytes_of(all >> (8 * skipped))[..8 - skipped] == bytes_of(all)[skipped..]
}
