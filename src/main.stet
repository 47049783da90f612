// The command line, and the only module that touches files.
import cli
import cores
import io
import system
import ./anchors
import ./explain
import ./marks { Cohort }
import ./panel { Decisions }
import ./parallel_marks
import ./plain_reports { Counts, Report }
import ./reports
import ./roll { Register }
import ./scheme { Course }
import ./sheet { Mistake, Sheet }

// Scales exam marks, estimates excused absences and assigns grade bands. FOLDER holds courses.csv,
// weights.csv, bands.csv, anchors.csv and marks.csv.
data Options {
  out: cli.File?,  // write to FILE, whole or not at all, and not to standard output
  command: Command,
}

type Command =
  | results(folder: cli.File)  // write every student's mark and band
  | review(folder: cli.File)  // list borderline cases, and results that got no mark
  | compare(folder: cli.File, revised_anchors: cli.File)  // show who would change bands
  | explain(folder: cli.File, student: Text)  // work through one student's results

Options is cli.Cli { out as "-o --out FILE", command as "COMMAND" }

const input_names = ["courses.csv", "weights.csv", "bands.csv", "anchors.csv", "marks.csv"]

type Failure = out_is_input | reader_left | write_failed(Text)

// Nothing is written until all of the input has been read and checked.
claim never uses files except [files.read, write_report, write_explanation]
claim never uses Stdout except [write_report, write_explanation, cli.read, cli.report]
claim before write_report(_, _, _, _) { has_read_folder() }
claim before write_explanation(_, _, _, _) { has_read_folder() }

claim before write_report(_, report, _, _) {
  if report is :changes(revised) { anchors.revised returned revised }
}

claim before read_sheet(_, _) { not write_report called and not write_explanation called }
claim before read_in_place(_, _) { not write_report called and not write_explanation called }

spec fn has_read_folder() -> Bool { read_courses returned _ and read_marks returned _ }

// Fails if the file changes meanwhile, since the rest of its rows may be yet to come.
fn read_unchanged(path: Path) -> List<u8> {
  if io.stat(path)?.kind != :file { return io.read(path) }
  file = io.open(path)
  file.fail_if_changed(() => file.read_all())
}

fn read_sheet(path: Path, file: Str) -> Sheet { Sheet.decode(file, read_unchanged(path)) }

fn read_input(folder: Path, name: Str) -> Sheet { read_sheet("{folder}/{name}", name) }

fn read_courses(folder: Path) -> List<Course> {
  claim if succeeds {
    read_sheet never failed and scheme.read_courses returned _ and anchors.add_papers returned _
  }

  var courses = scheme.read_courses(
    read_input(folder, "courses.csv"),
    read_input(folder, "weights.csv"),
    read_input(folder, "bands.csv"),
  )
  anchors.add_papers(edit courses, read_input(folder, "anchors.csv"))
  courses
}

// Valid marks are only left plain if they're too much to pack, or a read of the disk failed.
type Marks = packed(Register) | plain(List<Cohort>)

// The plain reader says what's wrong with a file that the parallel one can't read.
fn read_marks(courses: [Course], path: Path) -> Marks {
  // Whatever the fast reader gives up on, the plain one reads or refuses.
  claim if succeeds and result is :plain(cohorts) { marks.read_cohorts returned cohorts }
  claim if succeeds { read_in_place never failed and read_sheet never failed }

  is_file = (io.stat(path) catch _ { none })?.kind == :file
  if is_file and read_in_place(courses, path) is some(register) { return :packed(register) }

  sheet = read_sheet(path, "marks.csv")
  if not is_file and parallel_marks.read_sheet(courses, sheet) is some(register) {
    return :packed(register)
  }

  :plain(marks.read_cohorts(courses, sheet))
}

fn read_in_place(courses: [Course], path: Path) -> Register? {
  {
    file = io.open(path)
    file.fail_if_changed(() => {
      parallel_marks.read(courses, file.size(), (at, edit into) => file.read_at(at, edit into))
    })
  } catch e {
    if e.reason is :changed { fail e }
    none
  }
}

fn Command.folder(self) -> Path {
  match self {
    :results(folder) | :review(folder) | :compare(folder, _) | :explain(folder, _) => folder.path()
  }
}

fn write_report(out: Path?, report: Report, courses: [Course], all: Marks) {
  decisions = panel.no_decisions(courses)
  counts = match all {
    :packed(register) if out is none => print_report(report, courses, register, decisions)
    :packed(register) =>
      save_report(out, add => reports.write(report, courses, register, decisions, add))
    :plain(cohorts) =>
      save_report(out, add => plain_reports.write(report, courses, cohorts, decisions, add))
  } catch e {
    fail if e.reason is :closed and out is none {
      Failure.reader_left
    } else {
      Failure.write_failed("{e}")
    }
  }

  io.print_error(report.summary(counts))
}

fn print_report(
  report: Report,
  courses: [Course],
  register: Register,
  decisions: [Decisions],
) -> Counts {
  reports.stream(
    report,
    courses,
    register,
    decisions,
    (),
    (edit _, bytes) => io.write_stdout(bytes),
  ).1
}

fn save_report(out: Path?, write: fn(fn([u8]) fails io.Error) -> Counts fails io.Error) -> Counts {
  var counts = Counts {}
  io.save_or_print(out, add => { counts = write(add) })
  counts
}

fn write_explanation(out: Path?, student: Str, courses: [Course], all: Marks) {
  decisions = panel.no_decisions(courses)
  found = match all {
    :packed(register) => explain.explain(courses, register, decisions, student)
    :plain(cohorts) => explain.explain_plainly(courses, cohorts, decisions, student)
  }

  text = found
    else fail Mistake { file: "marks.csv", line: none, message: "there's no student \"{student}\"" }

  io.save_or_print(out, add => add(text)) catch e { fail Failure.write_failed("{e}") }
}

fn is_input(out: Path, command: Command) -> Bool {
  // If it can't be looked at, that isn't the fault of the input that it's compared with.
  _ = io.stat(out) catch e { fail Failure.write_failed("{e}") }
  if command is :compare(_, file) and io.is_same_file(out, file.path()) { return true }
  input_names.any(name => io.is_same_file(out, "{command.folder()}/{name}"))
}

spec fn spares_inputs(out: Path?, command: Command) -> Bool {
  if out is some(path) { is_input(path, command) returned false }
}

fn run(options: Options) {
  // A mistake is never passed over.
  claim if succeeds {
    read_courses never failed and read_marks never failed and anchors.revised never failed
  }

  // Every command first makes sure that --out isn't one of its inputs.
  claim before write_report(out, _, _, _) { spares_inputs(out, options.command) }
  claim before write_explanation(out, _, _, _) { spares_inputs(out, options.command) }

  out = options.out?.path()
  if out is some(path) and is_input(path, options.command) { fail Failure.out_is_input }

  folder = options.command.folder()
  courses = read_courses(folder)
  all = read_marks(courses, "{folder}/marks.csv")
  match options.command {
    :results(_) => write_report(out, :results, courses, all)
    :review(_) => write_report(out, :review, courses, all)
    :compare(_, file) => {
      revised = anchors.revised(courses, read_sheet(file.path(), file.text()))
      write_report(out, :changes(revised), courses, all)
    }
    :explain(_, student) => write_explanation(out, student, courses, all)
  }
}

fn complain(exit_code: u8, message: Str) -> u8 {
  io.report(exit_code, "markscale: {system.unquoted_line(message)}")
}

fn main() -> u8 {
  cores.use_huge_pages()
  options = cli.read<Options>("markscale") catch e { return cli.report(e) }
  run(options) catch e {
    return match e {
      Mistake(mistake) => complain(1, mistake.describe())
      io.Error(reason) => complain(2, "{reason}")
      Failure(:out_is_input) => complain(2, "--out is one of the inputs")
      Failure(:reader_left) => 141  // As when a C program's pipe is closed.
      Failure(:write_failed(reason)) => complain(3, "the output wasn't written: {reason}")
    }
  }

  0
}
