// Sorts the words from one part of marks.csv into a pile for each course.
//
// If the rows come student by student, each run of them is folded into one word. If they come paper
// by paper, they're merged as they arrive, so that they're never all held at once.
import masks
import ./keys { key_mask }
import ./merger { Merger }
import ./packing { Packing, key_of }
import ./pile { Pile }
import ./visits { Visits }

// This many rows together for one course, with different students, are taken to be a paper's.
const long_run = 32

pub type Sorter {
  packings: [Packing],
  has_wide: Bool,  // Whether any course takes several words for a student.
  piles: List<Pile>,
  merging: (Size, Merger)? = none,  // A course, and the merger that has taken over its pile.
  visits: Visits?,                  // None once the rows don't seem to come student by student.
  rows: Int = 0,
}

pub fn Sorter.new(packings: [Packing]) -> Sorter {
  Sorter {
    packings,
    has_wide: packings.any(packing => packing.width > 1),
    piles: packings.map(packing => Pile.new(packing)),
    visits: Visits.new(),
  }
}

// What a sorter made of its rows.
pub data Sorted { piles: List<Pile>, visits: Visits?, rows: Int }

// `courses` has the position of each word's course.
pub fn Sorter.add(edit self, words: [u64], courses: [u32]) {
  if @visits is some(visits) and visits.count > @rows / 2 + long_run { @visits = none }
  @rows += words.size

  var at: Size = 0
  while at < words.size {
    course = Int(courses[at])
    run = words[at..][..run_size(courses[at..])]
    if run.size >= long_run { @visits = none }
    if @merging is not none and @merging?.0 != course { @stop_merging() }
    if @merging is none {
      if run.size < long_run or is_one_student(run[0], run[1]) or is_one_student(run[1], run[2]) {
        @fold_runs(words[at..], courses[at..])
        return
      }

      if @piles[course].is_worth_merging(@packings[course], run[run.size - 1]) {
        @merging = (course, @piles[course].start_merge(@packings[course]))
      }
    }

    if edit @merging is some((_, merger)) { merger.add(run) } else { @piles[course].add_all(run) }
    at += run.size
  }
}

pub fn Sorter.finish(take self) -> Sorted {
  @stop_merging()
  for edit pile in @piles { pile.close() }

  Sorted { piles: take @piles, visits: take @visits, rows: @rows }
}

fn Sorter.stop_merging(edit self) {
  if take @merging.take() is some((course, merger)) { @piles[course].end_merge(merger) }
}

fn is_one_student(word: u64, other: u64) -> Bool { key_of(word) == key_of(other) }

simd fn run_size(courses: [u32]) -> Size {
  first = courses[0]
  for at, course in courses {
    if course != first { return at }
  }

  courses.size
}

// Adds one word for each run that has the same student and course.
simd fn Sorter.fold_runs(edit self, words: [u64], courses: [u32]) {
  require courses.size == words.size

  edit piles = @piles[..]
  var at: Size = 0
  while at + 64 < words.size {
    (near, places) = (words[at..at + 65], courses[at..at + 65])

    // These have a bit for each row that's the last of its student's, or of its run.
    var visit_ends = u64(1) << 63, ends: u64 = if @has_wide { u64.max_value() } else { 0 }
    for first in 0..64 by 16 {
      var changes = [u32(0); 16]
      for k in 0..16 {
        changes[k] = u32((near[first + k] ^ near[first + k + 1]) & key_mask)
      }

      visit_ends |= u64(masks.bitmask_x16(k => changes[k] != 0)) << first
      ends |= u64(masks.bitmask_x16(k => places[first + k] != places[first + k + 1])) << first
    }

    // A run's word is the difference of two of these, since its rows have different fields.
    var sums = [u64(0); 65]
    for k in 0..64 { sums[k + 1] = sums[k] ^ near[k] }

    ends |= visit_ends
    var start: Size = 0
    while ends != 0 {
      end = ends.trailing_zeros() + 1
      piles[Int(places[start])].add((sums[end] ^ sums[start]) | near[start])
      start = end
      ends &= ends - 1
    }

    if edit @visits is some(visits) {
      while visit_ends != 0 {
        visits.add(key_of(near[visit_ends.trailing_zeros()]))
        visit_ends &= visit_ends - 1
      }
    }

    at += 64
  }

  for last in at..words.size {
    piles[Int(courses[last])].add(words[last])
    if edit @visits is some(visits) { visits.add(key_of(words[last])) }
  }
}
