// The facts about bits that the packing's claims rest on.
part of packing

proof fn is_laid_out(field: Field, size: Int, number_bits: Int) {
  require 0 <= size <= 32, 0 <= number_bits, key_bits + number_bits <= field.shift <= 64 - size
  require field.mask + 1 == 1 << size
  claim field.fits((u64(1) << number_bits) - 1) and field.bits() < 1 << (field.shift + size) by bits
}

proof fn is_above(field: Field, bits: u64) {
  claim if bits < 1 << field.shift { (bits & field.bits()) == 0 } by bits
}

// A word has a field's slot, and nothing of another field's, because none of its pieces overlap.
proof fn is_found(field: Field, other: Field, number_mask: u64, key: u64, number: u64, slot: Slot) {
  require (number_mask & (number_mask +% 1)) == 0, number_mask < 1 << (64 - key_bits)
  require field.fits(number_mask), other.fits(number_mask)
  require key <= key_mask, number <= number_mask, slot <= field.mask

  spec word = field.word_of(key, number, slot)
  claim (word & key_mask) == key, ((word >> key_bits) & number_mask) == number
  claim field.slot(word) == slot
  claim if (field.bits() & other.bits()) == 0 { other.slot(word) == slots.missing }

  stays_within(field.mask, field.shift, slot)
  keeps_tag(number_mask, key, number, u64(slot) <<% field.shift, field.bits(), other.bits())
  shifts_back(field.mask, field.shift, word, slot)
  shifts_back(other.mask, other.shift, word, slots.missing)
}

proof fn stays_within(mask: u32, shift: Shift, slot: Slot) {
  require (mask & (mask +% 1)) == 0, slot <= mask
  claim ((u64(slot) <<% shift) & ~(u64(mask) <<% shift)) == 0
  claim (slot & ~mask) == 0 by bits
}

proof fn shifts_back(mask: u32, shift: Shift, word: u64, slot: Slot) {
  require (u64(mask) <<% shift) >> shift == mask, (slot & ~mask) == 0
  claim if (word & (u64(mask) <<% shift)) == u64(slot) <<% shift {
    (u32.wrap(word >> shift) & mask) == slot
  } by bits
}

proof fn keeps_tag(number_mask: u64, key: u64, number: u64, placed: u64, own: u64, other: u64) {
  require (number_mask & (number_mask +% 1)) == 0, number_mask < 1 << (64 - key_bits)
  require key <= key_mask, number <= number_mask, (placed & ~own) == 0

  spec tag = (number_mask <<% key_bits) | key_mask

  require (own & tag) == 0, (other & tag) == 0

  spec word = key | (number <<% key_bits) | placed
  claim (word & key_mask) == key and ((word >> key_bits) & number_mask) == number by bits
  claim (word & own) == placed and (if (own & other) == 0 { (word & other) == 0 }) by bits
}
