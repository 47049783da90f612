// Scales a component's marks 16 students at a time, by gathering from a table of every slot.
import cpu/simd
import ./packing { Field }
import ./plain { Work }
import ./roll { Page, page_size, word_at }
import ./rules
import ./scheme { Component }
import ./slots
import ./units { max_mark }

pub const lanes = 16
pub type Lanes = [i32; lanes]

// What a lane holds for a student who has no scaled mark.
pub const missing: i32 = -1
pub const excused: i32 = -2
pub const absent: i32 = -3

// What a lane stands for.
pub spec fn work_of(mark: Int) -> Work {
  if 0 <= mark <= max_mark { return :sat(mark) }
  if mark == excused { :excused } else if mark == absent { :absent } else { :missing }
}

// A component's slots, and what each of them scales to.
pub type Scale { pub readonly field: Field, scaled: List<i32> }
  claim every mark in @scaled { absent <= mark <= max_mark }

pub spec fn Scale.mark(self, word: u64) -> Int {
  claim absent <= result <= max_mark

  @scaled.get(@field.slot(word)) else missing
}

// Whether it finds a component's slot in this field, and scales it by the rules.
pub spec fn Scale.is_for(self, component: Component, field: Field) -> Bool {
  @field == field and every word: u64 {
    work_of(@mark(word)) == rules.work_in(component.papers, field.slot(word))
  }
}

pub fn Scale.new(component: Component, field: Field) -> Scale {
  claim result.is_for(component, field)

  prove every slot: u32 {
    if slot >= slots.after(component.papers) { rules.work_in(component.papers, slot) == :missing }
  } by {
    rules.is_missing_otherwise(component.papers, slot)
  }

  Scale { field, scaled: scaling_table(component) }
}

// The marks of a block of students. The caller has to enable gathers.
pub inline fn Scale.marks(self, group: [Page], at: Size) -> Lanes {
  claim every k in 0..lanes { result[k] == @mark(word_at(group, @field.word, at + k)) }

  words = group[@field.word][at..at + lanes]
  var slot = [u32(0); lanes], mark = [i32(0); lanes]
  for k in 0..lanes { slot[k] = @field.slot(words[k]) }
  for k in 0..lanes { mark[k] = @scaled[Int(slot[k])] }

  mark
}

// Returns the total mark of the students who sat the component, and how many they are.
pub simd fn Scale.add_up_sat(self, group: [Page]) -> (Int, Int) {
  require group[@field.word].size <= page_size
  claim result.0 == group[@field.word].sum(word => max(@mark(word), 0))
  claim result.1 == group[@field.word].count(word => @mark(word) >= 0)

  simd.enable_gathers()

  // A total can't wrap, since a page of the highest marks comes to 409,600,000.
  var total = [i32(0); lanes], count = [i32(0); lanes]
  words = group[@field.word]
  for block in 0..words.size / lanes {
    invariant every k in 0..lanes { 0 <= total[k] <= block * max_mark and 0 <= count[k] <= block }

    marks = @marks(group, block * lanes)
    for k in 0..lanes {
      invariant @adds_up(words[..block * lanes + k], total, count)

      total[k] +%= max(marks[k], 0)
      count[k] +%= if marks[k] >= 0 { 1 } else { 0 }
    }
  }

  for k, word in words.last_items(words.size % lanes) {
    invariant @adds_up(words[..words.size - words.size % lanes + k], total, count)

    mark = @scaled[Int(@field.slot(word))]
    total[k] +%= max(mark, 0)
    count[k] +%= if mark >= 0 { 1 } else { 0 }
  }

  (total.sum(lane => Int(lane)), count.sum(lane => Int(lane)))
}

spec fn Scale.adds_up(self, words: [u64], total: Lanes, count: Lanes) -> Bool {
  total.sum(lane => Int(lane)) == words.sum(word => max(@mark(word), 0))
    and count.sum(lane => Int(lane)) == words.count(word => @mark(word) >= 0)
}

// Returns what each slot scales to, in the order that the slots module gives.
fn scaling_table(component: Component) -> List<i32> {
  claim result.size == slots.after(component.papers) and is_table_for(component, result)

  proof rules.is_missing_otherwise(component.papers, slots.missing)
  var scaled: List<i32> = [missing, excused, absent]
  for at, paper in component.papers {
    invariant scaled.size == slots.after(component.papers[..at]) and is_table_for(component, scaled)

    for raw in 0..Int(paper.curve.full_marks()) + 1 {
      proof rules.scales_on_own_paper(component.papers, at, u16(raw))
      scaled.push(i32(paper.curve.scale(u16(raw))))
    }
  }

  scaled
}

spec fn is_table_for(component: Component, scaled: [i32]) -> Bool {
  every slot, mark in scaled {
    absent <= mark <= max_mark and work_of(mark) == rules.work_in(component.papers, slot)
  }
}
