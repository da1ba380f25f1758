// These tests run the real main on a simulated machine.
import extra/tui
import server/scenarios {
  CommandResult, HostProcess, becomes_true, run_command, start_command, write_file,
}
import ./fixtures { pictures_text, subjects_text }

const arguments = "subjects.txt pictures.csv"

fn with_machine(scene: fn()) {
  scenarios.run(
    main,
    autostart: false,
    files: [("subjects.txt", subjects_text()), ("pictures.csv", pictures_text())],
    scene,
  )
}

fn screen(process: HostProcess) -> Text {
  var pane = tui.Pane.new(80, 24, 0)
  _ = pane.push(process.terminal_output().bytes)
  pane.frame(0).text()
}

// Types the keys, and waits for the screen to show the text.
fn press(process: HostProcess, keys: Str, expected: Str) {
  process.type_text(keys)
  expect becomes_true(5s, () => screen(process).contains(expected))
}

fn start(expected: Str) -> HostProcess {
  process = start_command(arguments, has_terminal: true)
  press(process, "", expected)
  process
}

test "q quits, and Ctrl-C isn't a success" with scenarios {
  (key, code) = each(("q", 0), ("\x03", 130))
  with_machine(() => {
    process = start("tags open")
    process.type_text(key)
    expect process.wait_for_exit(5s) == code
  })
}

test "a mistake in the vocabulary is reported with its line" with scenarios {
  with_machine(() => {
    write_file("subjects.txt", "limit: 3\n= fowl")
    expect run_command(arguments) == CommandResult {
      exit_code: 1,
      stderr: "crane: \"subjects.txt\", line 2: a subject needs a name\n",
    }
  })
}

test "a mistake in the pictures is reported with its line" with scenarios {
  with_machine(() => {
    write_file("pictures.csv", "shoot,file,caption,tags\nMarsh,,,crane")
    expect run_command(arguments) == CommandResult {
      exit_code: 1,
      stderr: "crane: \"pictures.csv\", line 2: the file is blank\n",
    }
  })
}

test "it says so if there's no terminal" with scenarios {
  with_machine(() => {
    result = run_command(arguments)
    expect result.exit_code == 1 and result.stderr.contains("can't use the terminal")
  })
}
