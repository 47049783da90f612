// The courses, as courses.csv, weights.csv and bands.csv describe them.
import ./curve { Curve }
import ./plain { Estimator, Policy }
import ./rules
import ./sheet { Row, Sheet }
import ./units { Mark, Weight, full_weight, max_mark, show }

// One version of a component's exam.
pub data Paper { version: Text, curve: Curve }

pub data Component { name: Text, papers: List<Paper> = [] }

// The most that a raw 0 scales to on any of its papers.
pub fn Component.floor(self) -> Mark {
  claim result == rules.floor_of(@papers)

  @papers.map(paper => paper.curve.anchors[0].scaled).max() else 0
}

// The components are in the order of the policy's weights, and the bands in that of its cutoffs.
pub data Course { name: Text, policy: Policy, components: List<Component>, bands: List<Text> }
  where components.size == policy.weights.size, bands.size == policy.cutoffs.size

pub fn Course.find_component(self, name: Str) -> Size? {
  @components.find_where(component => component.name == name)
}

pub fn Course.paper_title(self, component: Size, version: Str) -> Text {
  "{@name} {@components[component].name} version {version}"
}

pub fn no_course(name: Str) -> Text { "there's no course called \"{name}\"" }

pub fn Course.no_component(self, name: Str) -> Text { "{@name} has no component called \"{name}\"" }

// A course whose weights and bands are still being read.
type Draft {
  top: Mark,
  estimator: Estimator,
  min_completed: Weight,
  margin: Mark,
  weights: Map<Text, Weight> = Map(),
  cutoffs: Map<Text, Mark> = Map(),
}

// The courses have no papers until their anchors are read.
pub fn read_courses(courses: Sheet, weights: Sheet, bands: Sheet) -> List<Course> {
  var drafts = Map<Text, Draft>()
  courses.each_row(
    ["course", "top_mark", "estimate", "min_completed", "borderline_margin"],
    row => {
      name = row.name("course")
      if drafts.has(name) { fail row.mistake("{name} is listed twice") }
      drafts[name] = read_draft(row)
    },
  )

  weights.each_row(["course", "component", "weight"], row => {
    edit draft = drafts.get(row.name("course")) else fail unknown_course(row)
    component = row.name("component")
    if draft.weights.has(component) { fail row.mistake("{component} is listed twice") }
    draft.weights[component] = row.percent("weight")
  })

  bands.each_row(["course", "band", "from"], row => {
    edit draft = drafts.get(row.name("course")) else fail unknown_course(row)
    band = row.name("band")
    cutoff = row.mark("from", draft.top)
    if draft.cutoffs.has(band) { fail row.mistake("band {band} is listed twice") }
    if draft.cutoffs.any((_, other) => other == cutoff) {
      fail row.mistake("two bands start at {show(cutoff)}")
    }

    draft.cutoffs[band] = cutoff
  })

  drafts.map((name, draft) => {
    total = draft.weights.values().sum()
    if total != full_weight {
      fail weights.mistake(none, "the weights of {name} add up to {show(total)}, and not 100")
    }

    if not draft.cutoffs.any((_, cutoff) => cutoff == 0) {
      fail bands.mistake(none, "{name} has no band that starts at 0")
    }

    draft.finish(name)
  })
}

fn unknown_course(row: Row) -> sheet.Mistake { row.mistake(no_course(row.cell("course"))) }

fn read_draft(row: Row) -> Draft {
  top: Mark = row.hundredths("top_mark", 1, max_mark)
  estimator = Estimator.from_name(row.cell("estimate"))
    else fail row.mistake("estimate must be own_average or cohort_adjusted")
  Draft {
    top,
    estimator,
    min_completed: row.percent("min_completed"),
    margin: row.mark("borderline_margin", top),
  }
}

fn Draft.finish(self, name: Str) -> Course {
  bands = @cutoffs.entry_list().sorted_by(band => band.value)
  Course {
    name,
    policy: Policy {
      top: @top,
      estimator: @estimator,
      min_completed: @min_completed,
      margin: @margin,
      weights: @weights.values(),
      cutoffs: bands.map(band => band.value),
    },
    components: @weights.map((component, _) => Component { name: component }),
    bands: bands.map(band => band.key),
  }
}
