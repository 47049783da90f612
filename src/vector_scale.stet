// Scales a component's marks 16 students at a time, by gathering from a table of every slot.
import cpu/simd
import ./packing { Field }
import ./roll { Page, page_size }
import ./scheme { Component }

pub const lanes = 16
pub type Lanes = [i32; lanes]

// What a lane holds for a student who has no scaled mark.
pub const missing: i32 = -1
pub const excused: i32 = -2
pub const absent: i32 = -3

// A component's slots, and what each of them scales to.
pub type Scale { field: Field, scaled: List<i32> }

pub fn Scale.new(component: Component, field: Field) -> Scale {
  Scale { field, scaled: scaling_table(component) }
}

// The marks of a block of students. The caller has to enable gathers.
pub inline fn Scale.marks(self, group: [Page], at: Size) -> Lanes {
  words = group[@field.word][at..at + lanes]
  var slot = [u32(0); lanes], mark = [i32(0); lanes]
  for k in 0..lanes { slot[k] = @field.slot(words[k]) }
  for k in 0..lanes { mark[k] = @scaled[Int(slot[k])] }

  mark
}

// Returns the total mark of the students who sat the component, and how many they are.
pub simd fn Scale.add_up_sat(self, group: [Page]) -> (Int, Int) {
  require group[@field.word].size <= page_size

  simd.enable_gathers()

  // A total can't wrap, since a page of the highest marks comes to 409,600,000.
  var total = [i32(0); lanes], count = [i32(0); lanes]
  words = group[@field.word]
  for block in 0..words.size / lanes {
    marks = @marks(group, block * lanes)
    for k in 0..lanes {
      total[k] +%= max(marks[k], 0)
      count[k] +%= if marks[k] >= 0 { 1 } else { 0 }
    }
  }

  for k, word in words.last_items(words.size % lanes) {
    mark = @scaled[Int(@field.slot(word))]
    total[k] +%= max(mark, 0)
    count[k] +%= if mark >= 0 { 1 } else { 0 }
  }

  (total.sum(lane => Int(lane)), count.sum(lane => Int(lane)))
}

// Returns what each slot scales to, in the order that the slots module gives.
fn scaling_table(component: Component) -> List<i32> {
  var scaled: List<i32> = [missing, excused, absent]
  for paper in component.papers {
    for raw in 0..=paper.curve.full_marks() { scaled.push(i32(paper.curve.scale(raw))) }
  }

  scaled
}
