// Why the pieces that are printed make up the report's rows.
part of template_rows

spec fn Snippet.text(self) -> [u8] { @bytes[..min(Int(@size), snippet_size)] }

spec fn Snippet.has(self, text: [u8]) -> Bool { @size <= snippet_size and @text() == text }

spec fn tail_text(band: [u8], is_estimated: Bool) -> [u8] {
  "," + band + if is_estimated { ",estimated,\n" } else { ",graded,\n" }
}

spec fn are_tails(tails: [Snippet], bands: [Text]) -> Bool {
  tails.size == 2 * bands.size and every at, band in bands {
    tails[2 * at].has(tail_text(band.bytes, false))
      and tails[2 * at + 1].has(tail_text(band.bytes, true))
  }
}

pub spec fn Template.is_for(self, course: Course) -> Bool {
  @head.has("," + course.name.bytes + ",") and are_tails(@tails, course.bands)
}

// Each of these that isn't 0 is its student's id.
pub spec fn are_ids(ids: [u64], words: [u64]) -> Bool {
  ids.size == words.size and every at, id in ids { id == 0 or is_id(id, key_of(words[at])) }
}

spec fn is_id(id: u64, key: Key) -> Bool {
  opaque
  key < first_short and bytes_of(id) == number_id(key)
}

// These are the numbers to print for the students who have a mark.
pub spec fn are_printed_marks(
  group: Group,
  precision: Precision,
  policy: Policy,
  numbers: [i32],
) -> Bool {
  every at in 0..group.words.size {
    if group.grades.says(at) is :graded(grade) {
      Int(numbers.get(at) else 0) == precision.rounded(policy, grade.mark, grade.band)
    }
  }
}

spec fn usual_row(id: u64, head: Snippet, mark: u64, tail: Snippet) -> [u8] {
  bytes_of(id) + head.text() + bytes_of(mark)[..min(mark >> 56, 8)] + tail.text()
}

proof fn is_usual_row(
  precision: Precision,
  course: Course,
  template: Template,
  group: Group,
  at: Int,
  id: u64,
  mark: u64,
  tail: Snippet,
) {
  require template.is_for(course), 0 <= at < group.words.size, is_id(id, key_of(group.words[at]))
  require group.grades.says(at) is :graded(grade)
    and spells(mark, precision.written(precision.rounded(course.policy, grade.mark, grade.band)))
    and template.tails.get(2 * grade.band + Int(grade.is_estimated)) == tail
  claim tail.size <= snippet_size
    and usual_row(id, template.head, mark, tail) == row_of(group, :results(precision), course, at)

  if group.grades.says(at) is :graded(grade) {
    prove tail.has(tail_text(band_name(course, grade.band), grade.is_estimated))
  }
}
