// README.md's examples, which are its console blocks.
import server/scenarios { run_command, write_file }
import ./folders { text_of, with_demo }

const readme: [u8] = embed "../../README.md"

// Each has a command on its first line, and then what that prints.
fn examples() -> List<Text> {
  page = readme.utf8_lossy()
  var found = List<Text>()
  for piece in page.split_text("```") {
    block = piece.strip_prefix("console\n$ ") else continue
    for example in block.split_text("$ ") { found.push(example) }
  }

  found
}

fn printed_by(command: Str) -> Text {
  if command.strip_prefix("cat ") is some(path) { return text_of(path) }
  ending = run_command(command.trim_prefix("tmp/markscale "))
  expect ending.exit_code == 0
  ending.stdout + ending.stderr
}

test "each example in README.md prints just what's shown" with scenarios {
  expect not examples().is_empty()
  with_demo(() => {
    write_file("tmp/markscale", "")  // The build makes this folder.
    for example in examples() {
      (command, shown) = example.cut('\n')
      expect printed_by(command) == shown
    }
  })
}
