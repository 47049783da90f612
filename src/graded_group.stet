// A group of students who've been graded, and which of them each report lists.
import ./keys { Names }
import ./packing { key_of }
import ./panel { Ruling, Standing }
import ./report { Report, band_change }
import ./rules
import ./vector_grade { Grades, lists_just }

// Some students, with the words that have their keys. What's revised is the same as the rest,
// except for changes. The rulings are empty if the course has no decisions.
pub data Group {
  words: [u64],
  names: read Names,
  grades: read Grades,
  revised: read Grades,
  rulings: [Ruling?],
  revised_rulings: [Ruling?],
}

pub spec fn Group.id(self, at: Int) -> [u8] { @names.id_of(key_of(@words.get(at) else 0)) }

pub spec fn Group.before(self, at: Int) -> Standing {
  Standing { outcome: @grades.says(at), ruling: @rulings.get(at) else none }
}

pub spec fn Group.after(self, at: Int) -> Standing {
  Standing { outcome: @revised.says(at), ruling: @revised_rulings.get(at) else none }
}

pub spec fn Group.is_readable(self) -> Bool {
  every at in 0..@words.size {
    @grades.is_readable(at)
      and @revised.is_readable(at)
      and @has_decision(at) == (@after(at).ruling is not none)
  }
}

pub inline fn Group.standing(self, at: Size) -> Standing {
  Standing { outcome: @grades.outcome(at), ruling: @rulings.get(at) else none }
}

pub inline fn Group.revised_standing(self, at: Size) -> Standing {
  Standing { outcome: @revised.outcome(at), ruling: @revised_rulings.get(at) else none }
}

pub inline fn Group.has_decision(self, at: Int) -> Bool { @rulings.get(at) is some(some(_)) }

pub spec fn Group.has_no_decisions(self, from: Int, to: Int) -> Bool {
  every at in from..to { not @has_decision(at) }
}

// Returns the first student from `from` on who has a decision, or else the size of the group.
pub fn Group.next_decided(self, from: Size) -> Size {
  proved require from <= @words.size
  claim from <= result <= @words.size and @has_no_decisions(from, result)

  if @rulings.is_empty() { return @words.size }
  for at in from..@words.size {
    if @has_decision(at) { return at }
  }

  @words.size
}

pub spec fn Group.is_listed(self, report: Report, at: Int) -> Bool {
  match report {
    :results(_) => true
    :review if @has_decision(at) => @before(at).ruling?.effect == :lapsed
    :review => rules.needs_review(@grades.says(at))
    :changes(_) if @has_decision(at) => @before(at).issued()?.band != @after(at).issued()?.band
    :changes(_) => rules.changes_band(@grades.says(at), @revised.says(at))
  }
}

pub fn Group.listed(self, report: Report) -> List<Size> {
  proved require @is_readable()
  claim lists_just(result, @words.size, at => @is_listed(report, at))

  // The vector code can't choose the students once there are decisions.
  match report {
    :review if @rulings.is_empty() => @grades.listed_for_review(@words.size)
    :changes(_) if @rulings.is_empty() => @grades.changed_in(@revised, @words.size)
    :results(_) | :review | :changes(_) => @listed_one_by_one(report)
  }
}

fn Group.listed_one_by_one(self, report: Report) -> List<Size> {
  proved require @is_readable()
  claim lists_just(result, @words.size, at => @is_listed(report, at))

  var listed = List<Size>()
  for at in 0..@words.size {
    is_listed = match report {
      :results(_) => true
      :review => @standing(at).needs_review()
      :changes(_) => band_change(@standing(at), @revised_standing(at)) is not none
    }

    if is_listed { listed.push(at) }
  }

  listed
}
