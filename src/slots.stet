// A slot is one number for everything that the marks can say about a student in a component. It's
// an index into the component's scaling table, so one gather scales students on different papers.
//
//     missing, excused, absent, first paper 0..=full marks, second paper 0..=full marks, ...
import ./scheme { Component, Paper }
import ./units { Raw }

pub type Slot = u32

// The most slots that a component can have.
pub const max_count = Int(Slot.max_value()) + 1

// `paper` is a position in the component's papers.
pub type Entry = missing | excused | absent | sat(paper: Size, raw: Raw)

pub const missing: Slot = 0
pub const excused: Slot = 1
pub const absent: Slot = 2
const first_sat = 3

// The slot that comes after those of `papers`.
pub spec fn after(papers: [Paper]) -> Int {
  claim result >= first_sat

  first_sat + papers.sum(paper => Int(paper.curve.full_marks()) + 1)
}

// Whether a slot stands for an entry that the component can have.
pub spec fn stands_for(component: Component, slot: Int, meaning: Entry) -> Bool {
  match meaning {
    :missing => slot == missing
    :excused => slot == excused
    :absent => slot == absent
    :sat(paper, raw) => paper < component.papers.size
      and raw <= component.papers[paper].curve.full_marks()
      and slot == after(component.papers[..paper]) + raw
  }
}

pub fn count(component: Component) -> Int {
  claim result == after(component.papers)

  first_sat + component.papers.sum(paper => Int(paper.curve.full_marks()) + 1)
}

pub fn of_mark(component: Component, paper: Size, raw: Raw) -> Slot {
  require raw <= component.papers[paper].curve.full_marks()
  claim stands_for(component, result, :sat(paper, raw))
  claim first_sat <= result < after(component.papers)

  earlier = component.papers[..paper].sum(other => Int(other.curve.full_marks()) + 1)
  Slot(first_sat + earlier + raw)
}

pub fn entry(component: Component, slot: Slot) -> Entry {
  claim stands_for(component, slot, result)

  if slot == missing { return :missing }
  if slot == excused { return :excused }
  if slot == absent { return :absent }

  var rest = Int(slot) - first_sat
  for at, paper in component.papers {
    if rest <= paper.curve.full_marks() { return :sat(at, Raw(rest)) }
    rest -= Int(paper.curve.full_marks()) + 1
  }

  panic("a slot is only used with its own component")
}

// A slot gives back the paper and the raw mark that were put in it, so it's never taken for an
// absence, or for another mark.
pub proof fn reads_back(component: Component, paper: Size, raw: Raw) {
  require paper < component.papers.size, raw <= component.papers[paper].curve.full_marks()
  claim if entry(component, of_mark(component, paper, raw)) returns found {
    found == :sat(paper, raw)
  }
}

pub proof fn has_one_meaning(component: Component, slot: Int, one: Entry, other: Entry) {
  require stands_for(component, slot, one), stands_for(component, slot, other)
  claim one == other
}

pub proof fn are_in_order(papers: [Paper], earlier: Int, later: Int) {
  require 0 <= earlier < later <= papers.size
  claim after(papers[..earlier]) + papers[earlier].curve.full_marks() < after(papers[..later])
}
