// Applies a course's decisions to packed marks, where a student has a key in place of an id.
import ./keys { Key, Names }
import ./packing { key_of }
import ./panel { Decisions, Ruling }
import ./roll { Roll }
import ./scheme { Course }
import ./vector_grade { Grades }

pub type DecisionIndex { decisions: read Decisions, positions: Map<Key, Size> }

pub fn DecisionIndex.new(decisions: read Decisions, names: Names) -> DecisionIndex {
  var positions = Map<Key, Size>()
  for at in 0..decisions.size {
    key = names.find(decisions.key_at(at)) else panic("a decision's student is in its course")
    positions[key] = at
  }

  DecisionIndex { decisions, positions }
}

// Returns an item for each student in one of the roll's groups, or nothing at all if the course has
// no decisions.
pub fn DecisionIndex.rulings(
  self,
  course: Course,
  roll: Roll,
  number: Size,
  grades: Grades,
) -> List<Ruling?> {
  if @decisions.is_empty() { return [] }
  group = roll.group(number)
  List.filled_by(group[0].size, at => {
    decision = @decisions.value_at(try @positions.get(key_of(group[0][at])))
    decision.apply(course, roll.slots(group, at), grades.outcome(at))
  })
}
