// Scales a component's marks 16 students at a time, by gathering from a table of every slot.
import cpu/simd
import ./packing { Field }
import ./roll { Page, page_size }
import ./scheme { Component }

pub const lanes = 16

// What a lane holds for a student who has no scaled mark.
pub const missing: i32 = -1
pub const excused: i32 = -2
pub const absent: i32 = -3

// A component's slots, and what each of them scales to.
pub type Scale { field: Field, scaled: List<i32> }

pub fn Scale.new(component: Component, field: Field) -> Scale {
  Scale { field, scaled: scaling_table(component) }
}

// The marks of a group of students, padded with `missing` to a whole number of blocks.
pub fn Scale.marks(self, group: [Page]) -> List<i32> { gather(@scaled, @field, group[@field.word]) }

// Returns the total mark of the students who sat the component, and how many they are.
pub fn Scale.add_up_sat(self, group: [Page]) -> (Int, Int) { add_up_sat(@marks(group)) }

// Returns what each slot scales to, in the order that the slots module gives.
fn scaling_table(component: Component) -> List<i32> {
  var scaled: List<i32> = [missing, excused, absent]
  for paper in component.papers {
    for raw in 0..=paper.curve.full_marks() { scaled.push(i32(paper.curve.scale(raw))) }
  }

  scaled
}

simd fn gather(scaled: [i32], field: Field, words: [u64]) -> List<i32> {
  simd.enable_gathers()
  var marks = List.filled(words.size.round_up(lanes), missing), at: Size = 0
  while at + lanes <= words.size {
    var slot = [u32(0); lanes], mark = [i32(0); lanes]
    for k in 0..lanes { slot[k] = field.slot(words[at + k]) }
    for k in 0..lanes { mark[k] = scaled[Int(slot[k])] }
    for k in 0..lanes { marks[at + k] = mark[k] }
    at += lanes
  }

  for last in at..words.size { marks[last] = scaled[Int(field.slot(words[last]))] }

  marks
}

simd fn add_up_sat(marks: [i32]) -> (Int, Int) {
  require marks.size <= page_size

  // The total can't wrap, since a page of the highest marks comes to 409,600,000.
  var total: i32 = 0, count: i32 = 0
  for mark in marks {
    total +%= max(mark, 0)
    count +%= if mark >= 0 { 1 } else { 0 }
  }

  (total, count)
}
