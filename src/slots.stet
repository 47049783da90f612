// A slot is one number for everything that the marks can say about a student in a component. It's
// an index into the component's scaling table, so one gather scales students on different papers.
//
//     missing, excused, absent, first paper 0..=full marks, second paper 0..=full marks, ...
import ./scheme { Component }
import ./units { Raw }

pub type Slot = u32

// `paper` is a position in the component's papers.
pub type Entry = missing | excused | absent | sat(paper: Size, raw: Raw)

pub const missing: Slot = 0
pub const excused: Slot = 1
pub const absent: Slot = 2
const first_sat = 3

pub fn count(component: Component) -> Int {
  first_sat + component.papers.sum(paper => Int(paper.curve.full_marks()) + 1)
}

pub fn of_mark(component: Component, paper: Size, raw: Raw) -> Slot {
  require raw <= component.papers[paper].curve.full_marks()

  earlier = component.papers[..paper].sum(other => Int(other.curve.full_marks()) + 1)
  Slot(first_sat + earlier + raw)
}

pub fn entry(component: Component, slot: Slot) -> Entry {
  if slot == missing { return :missing }
  if slot == excused { return :excused }
  if slot == absent { return :absent }

  var rest = Int(slot) - first_sat
  for at, paper in component.papers {
    if rest <= paper.curve.full_marks() { return :sat(at, Raw(rest)) }
    rest -= Int(paper.curve.full_marks()) + 1
  }

  panic("a slot is only used with its own component")
}
