// A visit is a run of rows about one student. If no student has two, then no pile has a student
// twice. That's much quicker to check once for the whole file than to merge each course.
import parallel
import ./keys { Key, first_name, key_bits }

// Keys are checked a range at a time, so that a bit for each fits in the cache.
const range_bits = 20
const range_count = 1 << (key_bits - range_bits)

pub type Visits { ranges: List<List<u32>>, last: Int = -1, pub readonly count: Int = 0 }

pub fn Visits.new() -> Visits { Visits { ranges: List.filled(range_count, List<u32>()) } }

// Notes the student of the next rows.
pub inline fn Visits.add(edit self, key: Key) {
  if key != @last { @push(key) }
}

inline fn Visits.push(edit self, key: Key) {
  @ranges[key >> range_bits].push(u32(key))
  @last = key
  @count += 1
}

// `new_keys` replace the names' keys.
pub fn Visits.with_keys_replaced(self, new_keys: [Key]) -> Visits {
  var changed = Visits.new()
  for range in @ranges {
    for key in range {
      changed.push(if key < first_name { key } else { new_keys[Int(key) - first_name] })
    }
  }

  changed
}

pub fn are_distinct(parts: [Visits]) -> Bool {
  parallel
    .filled_by(range_count, range => {
      var seen = List<u64>()
      for part in parts {
        for key in part.ranges[range] {
          seen.grow_to(1 << (range_bits - 6), 0)
          edit bits = seen[Int(key) % (1 << range_bits) / 64]
          bit = u64(1) << (Int(key) % 64)
          if (bits & bit) != 0 { return false }
          bits |= bit
        }
      }

      true
    })
    .all(is_distinct => is_distinct)
}
