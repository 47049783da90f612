// Why `select` lists each student whose bit is set.
part of vector_grade

// The list has each of the first `size` students who's wanted, once and in order, and nobody else.
pub spec fn lists_just(students: [Size], size: Int, is_wanted: fn(Int) -> Bool) -> Bool {
  (every j in 0..students.size {
    every i in 0..j { students[i] < students[j] }
  })
    and (every student in students { student < size and is_wanted(student) })
    and every student in 0..size { not is_wanted(student) or students.has(student) }
}

spec fn Test.passes(self, student: Int) -> Bool {
  match self {
    :has_any(column, bits) => has(column.get(student) else 0, bits)
    :differ(one, other) => (one.get(student) else 0) != (other.get(student) else 0)
  }
}

// Everyone who passes is listed, up to `next`. Nobody is looked at from `end` on.
spec fn has_chosen(chosen: [Size], test: Test, end: Int, next: Int) -> Bool {
  lists_just(chosen, min(next, end), student => test.passes(student))
}

// Of the 64 students from `first` on, those in `from..end` who pass have their bits set.
spec fn has_bits(bits: u64, test: Test, first: Int, from: Int, end: Int) -> Bool {
  every k in 0..64 {
    has_bit(bits, k) == (from <= first + k < end and test.passes(first + k))
  }
}

proof fn adds_block(bits: u64, block: u16, shift: Int) {
  require 0 <= shift <= 64 - lanes
  claim every k in 0..64 {
    has_bit(bits | (u64(block) <<% shift), k)
      == (has_bit(bits, k) or (shift <= k < shift + lanes and has_bit(block, k - shift)))
  }
}
