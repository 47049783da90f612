// The command line, and the only module that touches files.
import cli
import cores
import io
import system
import ./anchors
import ./decisions
import ./explain
import ./fast_reports
import ./inputs { Inputs, PackedInputs, PlainInputs }
import ./marks { Cohort }
import ./panel { Decisions }
import ./parallel_marks
import ./plain_reports
import ./precision { Precision }
import ./report { Counts, Report }
import ./roll { Register }
import ./scheme { Course }
import ./sheet { Mistake, Sheet }

// Scales exam marks, estimates excused absences and assigns grade bands. FOLDER holds courses.csv,
// weights.csv, bands.csv, anchors.csv and marks.csv.
data Options {
  out: cli.File?,        // write to FILE, whole or not at all, and not to standard output
  decisions: cli.File?,  // apply the review panel's decisions in FILE
  whole_marks: Bool,     // print final marks as whole numbers, in results and explain only
  command: Command,
}
  where not whole_marks or command is :results(_) | :explain(_, _),
    "--whole-marks is only for results and explain, since the panel works to two places"

type Command =
  | results(folder: cli.File)  // write every student's mark and band
  | review(folder: cli.File)  // list borderline cases, and results that got no mark
  | compare(folder: cli.File, revised_anchors: cli.File)  // show who would change bands
  | explain(folder: cli.File, student: Text)  // work through one student's results

Options is cli.Cli {
  out as "-o --out FILE",
  decisions as "--decisions FILE",
  whole_marks as "--whole-marks",
  command as "COMMAND"
}

fn Command.folder(self) -> Path {
  match self {
    :results(folder) | :review(folder) | :compare(folder, _) | :explain(folder, _) => folder.path()
  }
}

const input_names = ["courses.csv", "weights.csv", "bands.csv", "anchors.csv", "marks.csv"]

type Failure = out_is_input | reader_left | write_failed(Text)

// Nothing is written until all of the input has been read and checked.
claim never uses files except [files.read, write_answer]
claim never uses Stdout except [write_answer, cli.read, cli.report]
claim before write_answer(_, _, _) { read_courses returned _ and read_marks returned _ }

claim before write_answer(_, request, _) {
  if request is :report(:changes(revised)) { anchors.revised returned revised }
}

claim before read_sheet(_, _) { not write_answer called }
claim before read_in_place(_, _) { not write_answer called }

// Fails if the file changes meanwhile, since the rest of its rows may be yet to come.
fn read_unchanged(path: Path) -> List<u8> {
  if io.stat(path)?.kind != :file { return io.read(path) }
  file = io.open(path)
  file.fail_if_changed(() => file.read_all())
}

fn read_sheet(path: Path, file: Str) -> Sheet { Sheet.decode(file, read_unchanged(path)) }

fn read_in_folder(folder: Path, name: Str) -> Sheet { read_sheet("{folder}/{name}", name) }

fn read_courses(folder: Path) -> List<Course> {
  claim if succeeds {
    read_sheet never failed and scheme.read_courses returned _ and anchors.add_papers returned _
  }

  var courses = scheme.read_courses(
    read_in_folder(folder, "courses.csv"),
    read_in_folder(folder, "weights.csv"),
    read_in_folder(folder, "bands.csv"),
  )
  anchors.add_papers(edit courses, read_in_folder(folder, "anchors.csv"))
  courses
}

// Valid marks are only left plain if they're too much to pack, or a read of the disk failed.
type Marks = packed(Register) | plain(List<Cohort>)

// The plain reader says what's wrong with a file that the parallel one can't read.
fn read_marks(courses: [Course], path: Path) -> Marks {
  // Whatever the fast reader gives up on, the plain one reads or refuses.
  claim if succeeds and result is :plain(cohorts) { marks.read_cohorts returned cohorts }
  claim if succeeds { read_in_place never failed and read_sheet never failed }

  is_file = (io.stat(path) catch _ { none })?.kind == :file
  if is_file and read_in_place(courses, path) is some(register) { return :packed(register) }

  sheet = read_sheet(path, "marks.csv")
  if not is_file and parallel_marks.pack_sheet(courses, sheet) is some(register) {
    return :packed(register)
  }

  :plain(marks.read_cohorts(courses, sheet))
}

fn read_in_place(courses: [Course], path: Path) -> Register? {
  {
    file = io.open(path)
    file.fail_if_changed(() => {
      parallel_marks.read(courses, file.size(), (at, edit into) => file.read_at(at, edit into))
    })
  } catch e {
    if e.reason is :changed { fail e }
    none
  }
}

fn read_decisions(
  given: cli.File?,
  courses: [Course],
  find_stranger: pure fn(Size, [Text]) -> Size?,
) -> List<Decisions> {
  claim if succeeds { read_sheet never failed and are_as_read(result, given) }

  file = given else return panel.no_decisions(courses)
  decisions.read(courses, read_sheet(file.path(), file.text()), find_stranger)
}

spec fn are_as_read(decided: [Decisions], file: cli.File?) -> Bool {
  if file is none {
    every own in decided { own.is_empty() }
  } else {
    decisions.read returned decided
  }
}

type EitherInputs = packed(PackedInputs) | plain(PlainInputs)

// Adds the marks and any decisions to the courses.
fn read_inputs(options: Options, courses: [Course]) -> EitherInputs {
  match read_marks(courses, "{options.command.folder()}/marks.csv") {
    :packed(register) => {
      decided =
        read_decisions(options.decisions, courses, (at, ids) => register.find_stranger(at, ids))
      :packed(Inputs { courses, marks: register, decisions: decided })
    }
    :plain(cohorts) => {
      decided =
        read_decisions(options.decisions, courses, (at, ids) => cohorts[at].find_stranger(ids))
      :plain(Inputs { courses, marks: cohorts, decisions: decided })
    }
  }
}

// What a command is to write.
type Request = report(Report) | explanation(student: Text, precision: Precision)

fn read_request(options: Options, courses: [Course]) -> Request {
  precision: Precision = if options.whole_marks { :whole } else { :two_places }
  match options.command {
    :results(_) => :report(:results(precision))
    :review(_) => :report(:review)
    :compare(_, file) =>
      :report(:changes(anchors.revised(courses, read_sheet(file.path(), file.text()))))
    :explain(_, student) => :explanation(student, precision)
  }
}

// Packed marks go to the fast code, and others to the plain version. Only a report has any counts.
fn write_answer(out: Path?, request: Request, either: EitherInputs) -> Counts {
  var counts = Counts {}
  match (request, either) {
    (:report(report), :packed(inputs)) if out is none =>
      counts = fast_reports.stream(report, inputs, (), (edit _, bytes) => io.write_stdout(bytes)).1
    (:report(report), :packed(inputs)) =>
      io.save_or_print(out, add => { counts = fast_reports.write(report, inputs, add) })
    (:report(report), :plain(inputs)) =>
      io.save_or_print(out, add => { counts = plain_reports.write(report, inputs, add) })
    (:explanation(student, precision), :packed(inputs)) =>
      write_explanation(out, student, explain.explain(inputs, student, precision))
    (:explanation(student, precision), :plain(inputs)) =>
      write_explanation(out, student, explain.explain_plainly(inputs, student, precision))
  } catch io.Error(e) {
    if request is :report(_) and out is none and e.reason is :closed { fail Failure.reader_left }
    fail Failure.write_failed("{e}")
  }

  counts
}

fn write_explanation(out: Path?, student: Str, found: Text?) {
  text = found
    else fail Mistake { file: "marks.csv", line: none, message: "there's no student \"{student}\"" }
  io.save_or_print(out, add => add(text))
}

fn is_input(out: Path, options: Options) -> Bool {
  // If it can't be looked at, that isn't the fault of the input that it's compared with.
  _ = io.stat(out) catch e { fail Failure.write_failed("{e}") }
  if options.decisions is some(file) and io.is_same_file(out, file.path()) { return true }
  if options.command is :compare(_, file) and io.is_same_file(out, file.path()) { return true }
  input_names.any(name => io.is_same_file(out, "{options.command.folder()}/{name}"))
}

spec fn spares_inputs(out: Path?, options: Options) -> Bool {
  if out is some(path) { is_input(path, options) returned false }
}

fn run(options: Options) {
  // A mistake is never passed over.
  claim if succeeds {
    read_courses never failed and read_marks never failed and anchors.revised never failed
  }

  // Every command is given the decisions that were read, and none without --decisions.
  claim before write_answer(_, _, either) {
    match either {
      :packed(inputs) => are_as_read(inputs.decisions, options.decisions)
      :plain(inputs) => are_as_read(inputs.decisions, options.decisions)
    }
  }

  // Marks are whole with --whole-marks, and never without it.
  claim before write_answer(_, request, _) {
    (request is :report(:results(:whole)) | :explanation(_, :whole)) == options.whole_marks
  }

  // Every command first makes sure that --out isn't one of its inputs.
  claim before write_answer(out, _, _) { spares_inputs(out, options) }

  out = options.out?.path()
  if out is some(path) and is_input(path, options) { fail Failure.out_is_input }

  courses = read_courses(options.command.folder())
  inputs = read_inputs(options, courses)
  request = read_request(options, courses)
  counts = write_answer(out, request, inputs)
  :report(report) = request else return
  io.print_error(report.summary(counts))
  if options.decisions is not none {
    io.print_error("{counts.decided} decided, {counts.lapsed} lapsed")
  }
}

fn complain(exit_code: u8, message: Str) -> u8 {
  io.report(exit_code, "markscale: {system.unquoted_line(message)}")
}

fn main() -> u8 {
  cores.use_huge_pages()
  options = cli.read<Options>("markscale", reject_repeats: true) catch e { return cli.report(e) }
  run(options) catch e {
    return match e {
      Mistake(mistake) => complain(1, mistake.describe())
      io.Error(reason) => complain(2, "{reason}")
      Failure(:out_is_input) => complain(2, "--out is one of the inputs")
      Failure(:reader_left) => 141  // As when a C program's pipe is closed.
      Failure(:write_failed(reason)) => complain(3, "the output wasn't written: {reason}")
    }
  }

  0
}
