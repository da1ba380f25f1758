// Starting, stopping, saving and exporting, with the real main on a simulated machine.
import tasks
import server/scenarios {
  CommandResult, becomes_true, main_host, read_file, run_command, start_command, write_file,
}
import ./fixtures { pictures_text, subjects_text }
import ./machine { arguments, export_file, press, quit, screen, start, write_captions }

// The machine starts with the example's files. This is here because only this file can see main.
pub fn with_machine(scene: fn()) {
  scenarios.run(
    main,
    autostart: false,
    files: [("subjects.txt", subjects_text()), ("pictures.csv", pictures_text())],
    scene,
  )
}

test "q quits, and Ctrl-C isn't a success" with scenarios {
  (key, code) = each(("q", 0), ("\x03", 130))
  with_machine(() => {
    process = start("tags open")
    process.type_text(key)
    expect process.wait_for_exit(5s) == code
  })
}

test "a mistake in the vocabulary is reported with its line" with scenarios {
  with_machine(() => {
    write_file("subjects.txt", "limit: 3\n= fowl")
    expect run_command(arguments) == CommandResult {
      exit_code: 1,
      stderr: "crane: \"subjects.txt\", line 2: a subject needs a name\n",
    }
  })
}

test "a mistake in the pictures is reported with its line" with scenarios {
  with_machine(() => {
    write_file("pictures.csv", "shoot,file,caption,tags\nMarsh,,,crane")
    expect run_command(arguments) == CommandResult {
      exit_code: 1,
      stderr: "crane: \"pictures.csv\", line 2: the file is blank\n",
    }
  })
}

test "files that were joined are refused, with the line where the second begins" with scenarios {
  (path, text, problem) = each(
    (
      "pictures.csv",
      "shoot,file,caption,tags\ns,1.jpg,,heron\nFile,Shoot,Caption,Tags\n2.jpg,t,,heron\n",
      "this is a second row of headings, as if two files were joined",
    ),
    (
      "subjects.txt",
      "limit: 9\nA\nlimit: 2\nB\n",
      "this is a second limit, as if two files were joined",
    ),
  )

  with_machine(() => {
    write_file(path, text)
    expect run_command(arguments)
      == CommandResult { exit_code: 1, stderr: "crane: \"{path}\", line 3: {problem}\n" }
    expect export_file() is none
  })
}

test "it says so if there's no terminal" with scenarios {
  with_machine(() => {
    result = run_command(arguments)
    expect result.exit_code == 1 and result.stderr.contains("can't use the terminal")
  })
}

type Stop = quit | interrupt | terminate | hang_up | power_loss_a_moment_later

test "decisions are still there, however the program was stopped" with scenarios {
  stop = each(Stop.all)
  with_machine(() => {
    first = start("11 of 11 tags open")
    press(first, "\r\r", "10 of 11 tags open")
    match stop {
      :quit => first.type_text("q")
      :interrupt => first.type_text("\x03")
      :terminate => first.signal(:term)
      :hang_up => first.signal(:hup)
      :power_loss_a_moment_later => {
        _ = tasks.sleep(1s)
        main_host().power_loss()
      }
    }

    _ = first.wait_for_exit(10s)
    second = start("10 of 11 tags open")
    expect screen(second).contains("“bank” in Marsh")
    quit(second)
  })
}

test "an undo is saved too, though it goes back to how the run began" with scenarios {
  with_machine(() => {
    first = start("11 of 11 tags open")
    press(first, "\r\r", "10 of 11 tags open")
    _ = tasks.sleep(1s)
    press(first, "uu", "11 of 11 tags open")
    quit(first)

    second = start("11 of 11 tags open")
    expect screen(second).contains("? 3 pictures to decide")
    quit(second)
  })
}

test "a second run is kept out of the folder while the first is using it" with scenarios {
  with_machine(() => {
    first = start("11 of 11 tags open")
    second = start_command(arguments, has_terminal: true)
    second.type_text("dd")
    press(first, "\r\r", "10 of 11 tags open")
    expect second.wait_for_exit(5s) == 1
    expect run_command(arguments).stderr == "crane: another review is using work\n"
    quit(first)
    expect read_file("work/decisions.json") is some(saved) and not saved.contains("discarded")
  })
}

test "damaged decisions are refused, and left as they are" with scenarios {
  with_machine(() => {
    write_file("work/decisions.json", "\{\"by_picture\":[")
    result = run_command(arguments)
    expect result.exit_code == 1 and result.stderr.contains("is damaged")
    expect read_file("work/decisions.json") == "\{\"by_picture\":["
  })
}

test "a full disk is shown, and the save is tried again" with scenarios {
  with_machine(() => {
    first = start("11 of 11 tags open")
    main_host().edit_disk(disk => disk.free_bytes = 0)
    press(first, "\r\r", "Not saved")
    main_host().edit_disk(disk => disk.free_bytes = 1 << 30)
    expect becomes_true(5s, () => not screen(first).contains("Not saved"))
    first.signal(:kill)
    _ = first.wait_for_exit(5s)
    quit(start("10 of 11 tags open"))
  })
}

test "decisions that can't be saved are printed at the end" with scenarios {
  with_machine(() => {
    process = start("11 of 11 tags open")
    main_host().edit_disk(disk => disk.free_bytes = 0)
    process.type_text("\rq")
    expect process.wait_for_exit(5s) == 1
    expect process.terminal_output().contains(`"meaning":"Crane (bird)"`)
  })
}

test "README.md's example runs as it's shown" with scenarios {
  with_machine(() => {
    process = start("“crane” in Marsh at dawn (Ines Duarte)")
    press(process, "\r", "“crane” is Crane (bird) on 3 pictures")
    press(process, "\r", "“crane” is Crane (machine) on 1 picture")
    press(process, "e", "10 open tags will be left out")
    press(process, "y", "Exported 13 pictures")
    quit(process)

    row = `"Ines Duarte","Marsh at dawn","marsh-04.jpg",`
      + `"A tower crane on the building site behind the marsh",`
      + `"Crane (machine); Sunrise; Machinery; Construction; Industry; Time of day"`
    expect export_file() is some(text) and text.lines()[4] == row
  })
}

test "a finished review is exported" with scenarios {
  with_machine(() => {
    write_file("pictures.csv", "shoot,file,caption,tags\nA,1,,crane; heron\nA,2,Tower crane,crane")
    process = start("1 of 1 tag open")
    press(process, "\r\re", "Exported 2 pictures to work/keywords.csv.")
    rows = [
      "photographer,shoot,file,caption,keywords",
      `"","A","1","","Crane (bird); Heron; Birds; Animals; Nature"`,
      `"","A","2","Tower crane","Crane (machine); Machinery; Construction; Industry"`,
    ]
    expect export_file() == rows.join("\r\n") + "\r\n"
    quit(process)
  })
}

test "open tags are left out of an export only after y" with scenarios {
  with_machine(() => {
    process = start("11 of 11 tags open")
    press(process, "e", "11 open tags will be left out")
    press(process, "\rnu", "nothing to undo")
    expect export_file() is none
    process.type_text("eyq")
    expect process.wait_for_exit(5s) == 0
    expect export_file() is some(text) and not text.contains("Crane (")
  })
}

test "Esc closes the warning about open tags, and y then exports nothing" with scenarios {
  with_machine(() => {
    write_captions("crane", ["Mist"])
    process = start("1 of 1 tag open")
    press(process, "e", "1 open tag will be left out of the keywords.")
    process.type_text("\x1b")
    expect becomes_true(5s, () => not screen(process).contains("Export now?"))
    process.type_text("y")
    quit(process)
    expect export_file() is none
  })
}

test "an export that fails says so, and leaves the last one" with scenarios {
  with_machine(() => {
    write_file("work/keywords.csv", "the last export")
    process = start("11 of 11 tags open")
    main_host().edit_disk(disk => disk.free_bytes = 0)
    press(process, "ey", "Not exported")
    expect export_file() == "the last export"
    quit(process)
  })
}

test "an input is never overwritten" with scenarios {
  with_machine(() => {
    write_file("keywords.csv", pictures_text())
    result = run_command("subjects.txt keywords.csv .")
    expect result.exit_code == 1 and result.stderr.contains("would be overwritten")
  })
}

test "neither input may be a file that the review writes" with scenarios {
  path = each("work/keywords.csv", "work/decisions.json")
  (command, text) = each(
    ("{path} pictures.csv work", subjects_text()),
    ("subjects.txt {path} work", pictures_text()),
  )

  with_machine(() => {
    write_file(path, text)
    result = run_command(command)
    expect result.exit_code == 1 and result.stderr.contains("would be overwritten")
    expect read_file(path) == text
  })
}
