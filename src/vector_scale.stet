// Scales a component's marks 16 students at a time, by gathering from a table of every slot.
import cpu/simd
import ./scheme { Component }
import ./slots { Slot }

pub const lanes = 16

// What a lane holds for a student who has no scaled mark.
pub const missing: i32 = -1
pub const excused: i32 = -2
pub const absent: i32 = -3

// `marks` is padded with `missing` to a whole number of blocks. `total` and `count` cover the
// students who sat the component.
pub data Scaled { marks: List<i32>, total: Int, count: Int }

pub fn scale(component: Component, column: [Slot]) -> Scaled {
  marks = gather(scaling_table(component), column)
  (total, count) = add_up_sat(marks)
  Scaled { marks, total, count }
}

// Returns what each slot scales to, in the order that the slots module gives.
fn scaling_table(component: Component) -> List<i32> {
  var scaled: List<i32> = [missing, excused, absent]
  for paper in component.papers {
    for raw in 0..=paper.curve.full_marks() { scaled.push(i32(paper.curve.scale(raw))) }
  }

  scaled
}

simd fn gather(scaled: [i32], column: [Slot]) -> List<i32> {
  simd.enable_gathers()
  var marks = List.filled(column.size.round_up(lanes), missing), at: Size = 0
  while at + lanes <= column.size {
    var slot = [u32(0); lanes], mark = [i32(0); lanes]
    for k in 0..lanes { slot[k] = column[at + k] }
    for k in 0..lanes { mark[k] = scaled[Int(slot[k])] }
    for k in 0..lanes { marks[at + k] = mark[k] }
    at += lanes
  }

  for last in at..column.size { marks[last] = scaled[Int(column[last])] }

  marks
}

simd fn add_up_sat(marks: [i32]) -> (Int, Int) {
  // The total can't wrap, since that would take more than 90 trillion students.
  var total = 0, count = 0
  for mark in marks {
    total +%= Int(max(mark, 0))
    count += Int(mark >= 0)
  }

  (total, count)
}
