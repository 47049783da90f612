// Files that can't be read or written, --out, and inputs that change as they're read.
import io
import sim
import system
import server/scenarios { CommandResult, check_all_or_nothing, read_file, run_command }
import server/scenarios { start_command, write_file }
import ../fixtures { written }
import ./folders { commands, demo, failure, folder_files, fullest_command, text_of, with_demo }

// Runs the command once for each of its file operations, and rewrites the file just before that
// one. Returns how the runs end, without repeats.
fn endings_if_rewritten(
  command: Str,
  path: Str,
  old_text: Str,
  new_text: Str,
) -> List<CommandResult> {
  var endings = List<CommandResult>()
  loop {
    write_file(path, old_text)
    (ending, rewrite) = sim.pause_at_file_operation(
      endings.size + 1,
      1m,
      () => run_command(command),
      _ => write_file(path, new_text),
    )

    endings.push(ending)
    if rewrite is none { break }
  }

  endings.dedup()
  endings
}

test "a file that can't be read or written stops the run" with scenarios {
  with_demo(() => {
    expect run_command("results x") == failure(2, "\"x/courses.csv\": no such file or folder")
    expect run_command("results demo -o demo/marks.csv") == failure(2, "--out is one of the inputs")
    expect run_command("results demo -o x/results.csv").exit_code == 3
  })
}

test "an --out that can't be looked at is output that can't be written" with scenarios {
  with_demo(() => {
    scenarios.main_host().edit_disk(disk => { disk.denied = ["private.csv"] })
    expect run_command("results demo -o private.csv")
      == failure(3, "the output wasn't written: \"private.csv\": access is denied")
  })
}

test "the exit code says whether an input or the output was at fault" with scenarios {
  command = each(commands)
  with_demo(() => {
    write_file("out.csv", "old")
    scenarios.main_host().edit_disk(disk => { disk.denied = ["private.csv"] })
    for out in ["private.csv", "demo", "missing/out.csv", "out.csv/inside", "x".repeat(300)] {
      expect run_command("{command} -o {out}").exit_code == 3
    }

    for name in folder_files {
      scenarios.main_host().edit_disk(disk => { disk.denied = ["demo/{name}"] })
      expect run_command("{command} -o out.csv").exit_code == 2
    }

    scenarios.main_host().edit_disk(disk => { (disk.denied, disk.free_bytes) = ([], 0) })
    expect run_command("{command} -o out.csv").exit_code == 3
    expect read_file("out.csv") == "old"
  })
}

test "no command overwrites any of its inputs" with scenarios {
  command = each(commands + [fullest_command])
  with_demo(() => {
    for (name, bytes) in demo {
      if not folder_files.has(name) and not command.contains(name) { continue }
      expect run_command("{command} -o demo/../demo/{name}")
        == failure(2, "--out is one of the inputs")
      expect read_file("demo/{name}") == bytes.utf8_lossy()
    }
  })
}

test "a second --out is refused, however it's spelt" with scenarios {
  command = each(commands)
  spellings = ["--out ", "--out=", "-o ", "-o"]
  with_demo(() => {
    for one in spellings {
      for other in spellings {
        for line in ["{command} {one}a {other}b", "{one}a {command} {other}b"] {
          ending = run_command(line)
          expect ending.exit_code == 2 and ending.stdout == ""
          expect ending.stderr.contains("--out was given twice")
        }
      }
    }

    expect read_file("a") is none and read_file("b") is none
  })
}

test "whatever fails, the saved results are the old ones or the new ones" with scenarios {
  with_demo(() => {
    write_file("results.csv", "old")
    check_all_or_nothing("results demo -o results.csv")
  })
}

test "a reader that goes away ends the tool with 141" with scenarios {
  with_demo(() => {
    process = start_command("results demo")
    process.close_output()
    expect process.wait_for_exit(1m) == 141
  })
}

test "marks that are still being written give no results" with scenarios {
  with_demo(() => {
    text = text_of("demo/marks.csv")
    endings =
      endings_if_rewritten("results demo", "demo/marks.csv", text, "{text}1006,English,oral,A,3\n")
    expect endings.map(ending => ending.exit_code) == [0, 2, 0]
  })
}

test "any input that grows or shrinks as it's read stops the run" with scenarios {
  path = "demo/{each(demo.map(file => file.0))}"
  with_demo(() => {
    usual = run_command(fullest_command)
    text = text_of(path)
    expect endings_if_rewritten(fullest_command, path, "{text}\n", text + each("", "\n\n"))
      == [usual, failure(2, "{io.error(system.any_path(path), :changed)}"), usual]
  })
}

test "marks that change under the plain reader stop the run" with scenarios {
  with_demo(() => {
    // The fast reader gives up on a last row that's half written, so there are two readings.
    text = text_of("demo/marks.csv")
    endings = endings_if_rewritten("results demo", "demo/marks.csv", text[..text.size - 9], text)
    expect endings.map(ending => ending.exit_code) == [0, 2, 0, 2, 1]
  })
}
