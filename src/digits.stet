// Decimal digits, as definitions for claims about ids and printed marks.

// The last `width` digits of a number, with leading zeros.
pub spec fn digits(number: Int, width: Int) -> [u8] {
  require number >= 0
  decreases max(width, 0)
  claim result.size == max(width, 0)

  if width <= 0 { [] } else { digits(number / 10, width - 1) + [u8('0' + number % 10)] }
}

// So no two texts of the same size have the same value.
pub proof fn read_back(text: [u8]) {
  require every byte in text { digit_of(byte) < 10 }
  claim digits(value_of_digits(text, 10), text.size) == text
  claim value_of_digits(text, 10) < pow10(text.size)

  if text.size > 0 { read_back(text[..text.size - 1]) }
}

pub proof fn are_zero_padded(number: Int, width: Int) {
  require width >= 1, 0 <= number < pow10(width)
  decreases width
  claim digits(number, width) == zero_padded(number, width)

  if width > 1 { are_zero_padded(number / 10, width - 1) }
}

pub proof fn follow_a_one(number: Int, width: Int) {
  require width >= 0, 0 <= number < pow10(width)
  decreases width
  claim decimal(pow10(width) + number) == ['1'] + digits(number, width)

  if width > 0 { follow_a_one(number / 10, width - 1) }
}
