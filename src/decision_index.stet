// Applies a course's decisions to packed marks, where a student has a key in place of an id.
import ./keys { Key, Names }
import ./packing { key_of }
import ./panel { Decision, Decisions, Ruling }
import ./plain { Outcome }
import ./roll { Roll, word_at }
import ./scheme { Course }
import ./slots { Slot }
import ./vector_grade { Grades }

pub type DecisionIndex { pub readonly decisions: read Decisions, positions: Map<Key, Size> }

// Each key leads to the decision that names its student, if there is one.
pub spec fn DecisionIndex.is_for(self, names: Names) -> Bool {
  has_positions(@positions, @decisions, names, @decisions.size)
}

spec fn has_positions(
  positions: Map<Key, Size>,
  decisions: Decisions,
  names: Names,
  count: Int,
) -> Bool {
  count <= decisions.size and every key: Key {
    (if positions.get(key) is some(found) { found < count }) and every at in 0..count {
      names.gives(decisions.key_at(at), key) == (positions.get(key) == at)
    }
  }
}

// Each student in this group of the roll has a ruling just if a decision names them. It's what that
// decision gives for their own marks and outcome.
pub spec fn are_rulings(
  rulings: [Ruling?],
  decisions: Decisions,
  names: Names,
  course: Course,
  roll: Roll,
  group: Int,
  grades: Grades,
) -> Bool {
  every at, word in roll.page(group, 0) {
    own = roll.packing.fields.map(
      field => field.slot(word_at(roll.pages_of(group), field.word, at))
    )
    is_ruling(
      rulings.get(at) else none,
      decisions,
      names,
      key_of(word),
      course,
      own,
      grades.says(at),
    )
  }
}

spec fn is_ruling(
  found: Ruling?,
  decisions: Decisions,
  names: Names,
  key: Key,
  course: Course,
  own: [Slot],
  outcome: Outcome,
) -> Bool {
  every id: Text {
    if names.gives(id, key) {
      if found is some(ruling) {
        decisions.get(id) is some(decision) and decision.gives(course, own, outcome, ruling)
      } else {
        not decisions.has(id)
      }
    }
  }
}

pub fn DecisionIndex.new(decisions: read Decisions, names: Names) -> DecisionIndex {
  claim result.is_for(names) and identical(result.decisions, decisions)

  var positions = Map<Key, Size>()
  for at in 0..decisions.size {
    invariant has_positions(positions, decisions, names, at)

    key = names.find(decisions.key_at(at)) else panic("a decision's student is in its course")
    prove every earlier in 0..at { not names.gives(decisions.key_at(earlier), key) } by {
      if names.gives(decisions.key_at(earlier), key) {
        keys.one_key_each(names, decisions.key_at(earlier), key, decisions.key_at(at), key)
      }
    }

    positions[key] = at
  }

  DecisionIndex { decisions, positions }
}

// Returns an item for each student in one of the roll's groups, or nothing at all if the course has
// no decisions.
pub fn DecisionIndex.rulings(
  self,
  course: Course,
  roll: Roll,
  number: Size,
  grades: Grades,
) -> List<Ruling?> {
  claim every names: Names {
    if @is_for(names) {
      are_rulings(result, @decisions, names, course, roll, number, grades)
    }
  }

  claim result.size == if @decisions.is_empty() { 0 } else { roll.page(number, 0).size }
  claim every at, ruling in result {
    (ruling is not none) == @positions.has(key_of(roll.page(number, 0)[at]))
  }

  if @decisions.is_empty() { return [] }
  group = roll.group(number)
  List.filled_by(group[0].size, at => {
    decision = try @get(key_of(group[0][at]))
    decision.apply(course, roll.slots(group, at), grades.outcome(at))
  })
}

fn DecisionIndex.get(self, key: Key) -> read Decision? {
  claim (result is not none) == @positions.has(key)
  claim every names: Names {
    every id: Text {
      if @is_for(names) and names.gives(id, key) { result == @decisions.get(id) }
    }
  } by {
    if @is_for(names) and names.gives(id, key) and @positions.get(key) is some(at) {
      keys.one_key_each(names, id, key, @decisions.key_at(at), key)
    }
  }

  @decisions.value_at(try @positions.get(key))
}
