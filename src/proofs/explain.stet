// Why adding up a slot at a time gives the same mean as a student at a time.
part of explain

// The total mark of those who sat, and how many they are, among students with a slot below `end`.
spec fn sums_below(component: Component, column: [Slot], end: Int) -> (Int, Int) {
  (
    column.sum(slot => if slot < end {
      rules.earned(rules.work_in(component.papers, slot))
    } else {
      0
    }),
    column.count(slot => slot < end and rules.work_in(component.papers, slot) is :sat(_)),
  )
}

proof fn adds_slot(component: Component, column: [Slot], slot: Int) {
  spec work = rules.work_in(component.papers, slot)
  spec students = column.count(found => found == slot)
  spec before = sums_below(component, column, slot)
  spec after = sums_below(component, column, slot + 1)
  claim after.0 == before.0 + students * rules.earned(work)
  claim after.1 == before.1 + if work is :sat(_) { students } else { 0 }

  if column.size > 0 { adds_slot(component, column[..column.size - 1], slot) }
}

proof fn covers_column(component: Component, column: [Slot], end: Int) {
  require every slot in column { slot < end }

  spec works = column.map(slot => rules.work_in(component.papers, slot))
  claim sums_below(component, column, end)
    == (works.sum(work => rules.earned(work)), works.count(work => work is :sat(_)))

  if column.size > 0 { covers_column(component, column[..column.size - 1], end) }
}
