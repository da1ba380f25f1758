// These tests run the real main on a simulated machine.
import json
import random
import tasks
import server/scenarios {
  CommandResult, HostProcess, becomes_true, main_host, read_file, run_command, start_command,
  write_file,
}
import ./machine {
  arguments, export_file, keywords_after, press, quit, screen, start, write_pictures,
}
import ./fixtures {
  bird_alone, bird_and_heron, files_of, heron, keywords_in, pictures_text, rows_in, rows_with,
  subjects_text, trout,
}

// The machine starts with the example's files. This is here because only this file can see main.
pub fn with_machine(scene: fn()) {
  scenarios.run(
    main,
    autostart: false,
    files: [("subjects.txt", subjects_text()), ("pictures.csv", pictures_text())],
    scene,
  )
}

test "q quits, and Ctrl-C isn't a success" with scenarios {
  (key, code) = each(("q", 0), ("\x03", 130))
  with_machine(() => {
    process = start("tags open")
    process.type_text(key)
    expect process.wait_for_exit(5s) == code
  })
}

test "a mistake in the vocabulary is reported with its line" with scenarios {
  with_machine(() => {
    write_file("subjects.txt", "limit: 3\n= fowl")
    expect run_command(arguments) == CommandResult {
      exit_code: 1,
      stderr: "crane: \"subjects.txt\", line 2: a subject needs a name\n",
    }
  })
}

test "a mistake in the pictures is reported with its line" with scenarios {
  with_machine(() => {
    write_file("pictures.csv", "shoot,file,caption,tags\nMarsh,,,crane")
    expect run_command(arguments) == CommandResult {
      exit_code: 1,
      stderr: "crane: \"pictures.csv\", line 2: the file is blank\n",
    }
  })
}

test "it says so if there's no terminal" with scenarios {
  with_machine(() => {
    result = run_command(arguments)
    expect result.exit_code == 1 and result.stderr.contains("can't use the terminal")
  })
}

type Stop = quit | interrupt | terminate | hang_up | power_loss_a_moment_later

test "decisions are still there, however the program was stopped" with scenarios {
  stop = each(Stop.all)
  with_machine(() => {
    first = start("11 of 11 tags open")
    press(first, "\r\r", "10 of 11 tags open")
    match stop {
      :quit => first.type_text("q")
      :interrupt => first.type_text("\x03")
      :terminate => first.signal(:term)
      :hang_up => first.signal(:hup)
      :power_loss_a_moment_later => {
        _ = tasks.sleep(1s)
        main_host().power_loss()
      }
    }

    _ = first.wait_for_exit(10s)
    second = start("10 of 11 tags open")
    expect screen(second).contains("“bank” in Marsh")
    quit(second)
  })
}

test "a second run is kept out of the folder while the first is using it" with scenarios {
  with_machine(() => {
    first = start("11 of 11 tags open")
    second = start_command(arguments, has_terminal: true)
    second.type_text("dd")
    press(first, "\r\r", "10 of 11 tags open")
    expect second.wait_for_exit(5s) == 1
    expect run_command(arguments).stderr == "crane: another review is using work\n"
    quit(first)
    expect read_file("work/decisions.json") is some(saved) and not saved.contains("discarded")
  })
}

test "damaged decisions are refused, and left as they are" with scenarios {
  with_machine(() => {
    write_file("work/decisions.json", "\{\"by_picture\":[")
    result = run_command(arguments)
    expect result.exit_code == 1 and result.stderr.contains("is damaged")
    expect read_file("work/decisions.json") == "\{\"by_picture\":["
  })
}

test "a choice whose subject was renamed is asked again, and isn't forgotten" with scenarios {
  with_machine(() => {
    first = start("11 of 11 tags open")
    press(first, "\r\r", "10 of 11 tags open")
    quit(first)

    write_file("subjects.txt", subjects_text().replace("Crane (bird)", "Crane (wader)"))
    second = start("11 of 11 tags open")
    expect screen(second).contains("don't apply: Crane")
    press(second, "n\r", "10 of 11 tags open")
    quit(second)

    write_file("subjects.txt", subjects_text())
    quit(start("9 of 11 tags open"))
  })
}

// Runs a review whose folder has each change for the example's first picture, and quits. Returns
// all that the terminal was sent.
fn output_after(changes: [decisions.Change]) -> Text {
  var decided = Decisions.new()
  shoot = batch.ShootId { photographer: "Ines Duarte", name: "Marsh at dawn" }
  for change in changes { _ = decided.apply(shoot, files_of(["marsh-01.jpg"]), change) }
  write_file("work/decisions.json", json.encode(decided))

  process = start("tags open")
  quit(process)
  process.terminal_output()
}

test "the last of 20 removed keywords is named, when all have been renamed" with scenarios {
  with_machine(() => {
    removals = List.filled_by(20, at => decisions.Change.remove("Renamed-{at + 1}"))
    expect output_after(removals).contains("Renamed-20")
  })
}

test "every subject that has left is named, however many there are and however long" (seed: u64)
    with scenarios {
  var rng = random.new(seed), names = List<Text>(), changes = List<decisions.Change>()
  for at in 0..rng.between(1, 300) {
    name = "Gone-{"x".repeat(rng.below(40))}({at})"
    changes.push(if rng.chance(0.5) { :remove(name) } else { :choose("tag {at}", :meaning(name)) })
    names.push(name)
  }

  with_machine(() => {
    output = output_after(changes)
    expect names.filter(name => not output.contains(name)).is_empty()
  })
}

test "a full disk is shown, and the save is tried again" with scenarios {
  with_machine(() => {
    first = start("11 of 11 tags open")
    main_host().edit_disk(disk => disk.free_bytes = 0)
    press(first, "\r\r", "Not saved")
    main_host().edit_disk(disk => disk.free_bytes = 1 << 30)
    expect becomes_true(5s, () => not screen(first).contains("Not saved"))
    first.signal(:kill)
    _ = first.wait_for_exit(5s)
    quit(start("10 of 11 tags open"))
  })
}

test "decisions that can't be saved are printed at the end" with scenarios {
  with_machine(() => {
    process = start("11 of 11 tags open")
    main_host().edit_disk(disk => disk.free_bytes = 0)
    process.type_text("\rq")
    expect process.wait_for_exit(5s) == 1
    expect process.terminal_output().contains(`"meaning":"Crane (bird)"`)
  })
}

test "a finished review is exported" with scenarios {
  with_machine(() => {
    write_file("pictures.csv", "shoot,file,caption,tags\nA,1,,crane; heron\nA,2,Tower crane,crane")
    process = start("1 of 1 tag open")
    press(process, "\r\re", "Exported 2 pictures to work/keywords.csv.")
    rows = [
      "photographer,shoot,file,caption,keywords",
      `"","A","1","","Crane (bird); Heron; Birds; Animals; Nature"`,
      `"","A","2","Tower crane","Crane (machine); Machinery; Construction; Industry"`,
    ]
    expect export_file() == rows.join("\r\n") + "\r\n"
    quit(process)
  })
}

test "open tags are left out of an export only after y" with scenarios {
  with_machine(() => {
    process = start("11 of 11 tags open")
    press(process, "e", "11 open tags will be left out")
    press(process, "\rnu", "nothing to undo")
    expect export_file() is none
    process.type_text("eyq")
    expect process.wait_for_exit(5s) == 0
    expect export_file() is some(text) and not text.contains("Crane (")
  })
}

test "an export that fails says so, and leaves the last one" with scenarios {
  with_machine(() => {
    write_file("work/keywords.csv", "the last export")
    process = start("11 of 11 tags open")
    main_host().edit_disk(disk => disk.free_bytes = 0)
    press(process, "ey", "Not exported")
    expect export_file() == "the last export"
    quit(process)
  })
}

test "an input is never overwritten" with scenarios {
  with_machine(() => {
    write_file("keywords.csv", pictures_text())
    result = run_command("subjects.txt keywords.csv .")
    expect result.exit_code == 1 and result.stderr.contains("would be overwritten")
  })
}

test "neither input may be a file that the review writes" with scenarios {
  path = each("work/keywords.csv", "work/decisions.json")
  (command, text) = each(
    ("{path} pictures.csv work", subjects_text()),
    ("subjects.txt {path} work", pictures_text()),
  )

  with_machine(() => {
    write_file(path, text)
    result = run_command(command)
    expect result.exit_code == 1 and result.stderr.contains("would be overwritten")
    expect read_file(path) == text
  })
}

// This is written out, since a round trip wouldn't notice a change in how tags are keyed.
const saved_earlier = `{"by_picture":[`
  + `[{"shoot":{"photographer":"Ann","name":"Day 1"},"file":"1.jpg"},`
  + `{"choices":{"crane":{"meaning":"Crane (bird)"},"hard hat":"discarded"},"removed":["Animals"]}],`
  + `[{"shoot":{"photographer":"Cy","name":"Day 1"},"file":"1.jpg"},`
  + `{"choices":{"kite":{"meaning":"Kite (toy)"}},"removed":[]}]]}`

test "decisions that an earlier version saved go to their own shoots' pictures" with scenarios {
  with_machine(() => {
    write_file("work/decisions.json", saved_earlier)
    write_file(
      "pictures.csv",
      """
        photographer,shoot,file,caption,tags
        Ann,Day 1,1.jpg,,CRANE; Hard-Hat
        Ann,Day 1,2.jpg,,crane
        Bo,Day 1,1.jpg,,crane; hard hat
        """,
    )

    process = start("2 of 3 tags open")
    press(process, "ey", "Exported 3 pictures")
    expect rows_in(export_file() else "") == [
      ["Ann", "Day 1", "1.jpg", "", "Crane (bird); Birds; Nature"],
      ["Ann", "Day 1", "2.jpg", "", ""],
      ["Bo", "Day 1", "1.jpg", "", "Hard hat; Construction; Industry"],
    ]

    // A later save keeps the decision about a picture that isn't in the file.
    press(process, "d", "1 of 3 tags open")
    quit(process)
    expect read_file("work/decisions.json") is some(saved) and saved.contains("Kite (toy)")
  })
}

test "a choice that was saved with a character that doesn't show still applies" with scenarios {
  with_machine(() => {
    saved = saved_earlier.replace(`"crane"`, `"\u200ecrane"`).replace("hard hat", `hard hat \ufe0f`)
    write_file("work/decisions.json", saved)
    write_file(
      "pictures.csv",
      "photographer,shoot,file,caption,tags\nAnn,Day 1,1.jpg,,\u{200e}Crane; hard hat ⛑\u{fe0f}",
    )

    process = start("All tags are settled")
    expect keywords_after(process, "e") == ["Crane (bird); Birds; Nature"]
    expect screen(process).contains("Exported 1 picture")
    quit(process)
  })
}

test "an undo is saved too, though it goes back to how the run began" with scenarios {
  with_machine(() => {
    first = start("11 of 11 tags open")
    press(first, "\r\r", "10 of 11 tags open")
    _ = tasks.sleep(1s)
    press(first, "uu", "11 of 11 tags open")
    quit(first)

    second = start("11 of 11 tags open")
    expect screen(second).contains("? 3 pictures to decide")
    quit(second)
  })
}

const signed_subjects = "limit: 9\n$100 bill\n€100 bill\nC\nC#\nMusic"

// Before signs counted, "€100 bill" was given a subject and "C#" was discarded, on pictures 1
// and 2.
fn save_without_signs() {
  choices = `{"100 bill":{"meaning":"Music"},"c":"discarded"}`
  records = ["1", "2"].map(file => {
    `[{"shoot":{"name":"A"},"file":"` + file + `"},{"choices":` + choices + `,"removed":[]}]`
  })

  write_file("subjects.txt", signed_subjects)
  write_file("work/decisions.json", `{"by_picture":[` + records.join(",") + "]}")
}

// Returns the keywords that a run exports for these rows. It also discards a tag of a shoot of its
// own, so that the decisions are saved again.
fn keywords_from_run(run_name: Str, rows: Str) -> List<Text> {
  write_file("pictures.csv", "shoot,file,caption,tags\n{run_name},1,,moody\n{rows}")
  process = start("“moody” in {run_name}")
  keywords = keywords_after(process, "de")
  quit(process)
  keywords[1..]
}

test "choices that were saved before signs counted still apply, even shared ones" with scenarios {
  tags = each("€100 bill; C#", "100 € bill; #C#", "$100 bill; €100 bill; C; C#", "100 bill; C")
  with_machine(() => {
    save_without_signs()
    for run_name in ["First", "Second"] {
      expect keywords_from_run(run_name, "A,1,,{tags}") == ["Music"]
    }
  })
}

test "they wait for a picture or a tag that isn't in the file at first" with scenarios {
  with_machine(() => {
    save_without_signs()
    expect keywords_from_run("First", "A,1,,€100 bill") == ["Music"]
    expect keywords_from_run("Second", "A,1,,€100 bill; C#\nA,2,,€100 bill; C#")
      == ["Music", "Music"]
  })
}

test "a choice that's made for C now never goes to C#" with scenarios {
  tags = each("C#", "C; C#")
  with_machine(() => {
    write_file("subjects.txt", "limit: 9\nC#")
    write_file("pictures.csv", "shoot,file,caption,tags\nA,1,,C")
    process = start("1 of 1 tag open")
    press(process, "d", "All tags are settled")
    quit(process)
    expect keywords_from_run("Second", "A,1,,{tags}") == ["C#"]
  })
}

test "files that were joined are refused, with the line where the second begins" with scenarios {
  (path, text, problem) = each(
    (
      "pictures.csv",
      "shoot,file,caption,tags\ns,1.jpg,,heron\nFile,Shoot,Caption,Tags\n2.jpg,t,,heron\n",
      "this is a second row of headings, as if two files were joined",
    ),
    (
      "subjects.txt",
      "limit: 9\nA\nlimit: 2\nB\n",
      "this is a second limit, as if two files were joined",
    ),
  )

  with_machine(() => {
    write_file(path, text)
    expect run_command(arguments)
      == CommandResult { exit_code: 1, stderr: "crane: \"{path}\", line 3: {problem}\n" }
    expect export_file() is none
  })
}

// Discards "crane" and removes Children from 1.jpg. Then it starts again, once the machine has left
// the vocabulary and Children has a new name.
fn start_after_renaming() -> HostProcess {
  birds = "limit: 9\nBirds\n Crane (bird)\nMachinery\n"
  write_file("subjects.txt", "{birds} Crane (machine)\nPeople\n Children = kids")
  write_file(
    "pictures.csv",
    "shoot,file,caption,tags\nPark,1.jpg,,crane; kids\nPark,2.jpg,,crane; kids",
  )

  first = start("1 of 1 tag open")
  press(first, "d\t\x1b[Cx", "Children is removed from 1.jpg")
  quit(first)

  write_file("subjects.txt", "{birds}People\n Child = kids")
  start("don't apply: Children")
}

test "reopening a tag that now has one meaning names that meaning" with scenarios {
  with_machine(() => {
    process = start_after_renaming()
    press(process, "r", "on 2 pictures of Park.")
    expect screen(process).contains("“crane” now stands for Crane (bird) on 2 pictures")
    expect not screen(process).contains("reopened")
    quit(process)
  })
}

test "after quitting, the terminal says where a renamed subject was removed" with scenarios {
  with_machine(() => {
    process = start_after_renaming()
    quit(process)
    expect screen(process).contains("  Children\n    removed from 1.jpg in Park")
    expect not screen(process).contains("2.jpg")
  })
}

test "each lost subject is listed with just the loaded pictures that it was removed from" (
  seed: u64,
) with scenarios {
  var rng = random.new(seed), decided = Decisions.new(), expected = Map<Text, List<Text>>()
  var rows = "photographer,shoot,file,caption,tags\n,Other,1,,crane\n"
  for (photographer, title) in [("", "Park"), ("Ann", "Park (Ann)"), ("Bo", "Park (Bo)")] {
    shoot = batch.ShootId { photographer, name: "Park" }
    for file in ["1.jpg", "2.jpg", "3.jpg"] {
      is_loaded = rng.chance(0.7)
      if is_loaded { rows.add("{photographer},Park,{file},,\n") }
      for name in rng.sample(["Gone", "Renamed", "Heron"], rng.below(4)) {
        is_removal = rng.chance(0.7)
        change: decisions.Change = if is_removal {
          :remove(name)
        } else {
          :choose(name.lower_ascii(), :meaning(name))
        }

        _ = decided.apply(shoot, files_of([file]), change)
        if not is_loaded or name == "Heron" { continue }

        edit places = expected.get_or_insert(name, [])
        if is_removal { places.push("removed from {file} in {title}") }
      }
    }
  }

  with_machine(() => {
    write_file("pictures.csv", rows)
    write_file("work/decisions.json", json.encode(decided))
    process = start("tag open")
    quit(process)
    var listed = Map<Text, List<Text>>(), name = ""
    for line in screen(process).trim().lines()[1..] {
      if line.starts_with("    ") {
        listed[name].push(line.trim())
      } else {
        name = line.trim()
        expect not listed.has(name)
        listed[name] = []
      }
    }

    expect listed == expected
  })
}

test "an addition is saved with its picture, and is reported if its subject leaves" with scenarios {
  with_machine(() => {
    rows = "shoot,file,caption,tags\nRiver,1.jpg,Mist,trout\n"
    write_file("pictures.csv", rows)
    first = start("All tags are settled")
    press(first, "saNight\r", "1 picture changed")
    quit(first)

    write_file("pictures.csv", "{rows}River,2.jpg,Mist,trout")
    second = start("All tags are settled")
    expect keywords_after(second, "e")
      == ["Trout; Night; Fish; Animals; Nature; Time of day", trout]
    quit(second)

    write_file("subjects.txt", subjects_text().replace("  Night\n", ""))
    third = start("don't apply: Night")
    expect keywords_after(third, "e") == [trout, trout]
    quit(third)
    expect screen(third).contains("  Night\n    added to 1.jpg in River")
    expect not screen(third).contains("2.jpg")
  })
}

test "p gives late pictures their shoot's answer, and leaves a discarded one alone" with scenarios {
  with_machine(() => {
    pictures = ["1.jpg", "2.jpg", "3.jpg", "4.jpg", "5.jpg"].map(file => ("A", file, "crane"))
    write_pictures(pictures[..3])
    first = start("1 of 1 tag open")
    press(first, "\x1b[B".repeat(3) + "d", "✗ 1 picture: discarded")
    press(first, "\x1b[A".repeat(3) + "1", "All tags are settled")
    quit(first)

    write_pictures(pictures)
    second = start("p Earlier answer: Crane (bird), on 2 pictures of this shoot")
    expect keywords_after(second, "pe") == [bird_alone, bird_alone, "", bird_alone, bird_alone]
    expect screen(second).contains("Exported 5 pictures")

    press(second, "p", "Nothing changed")
    press(second, "u", "? 2 pictures to decide")
    expect screen(second).contains("✓ 2 pictures: Crane (bird)")
    press(second, "p", "All tags are settled")
    quit(second)
    quit(start("All tags are settled"))
  })
}

test "an answer outlasts its shoot's pictures, but not its subject" with scenarios {
  with_machine(() => {
    write_pictures([("A", "1.jpg", "egret")])
    first = start("1 of 1 tag open")
    press(first, "/Heron\r", "All tags are settled")
    quit(first)

    write_pictures([("B", "1.jpg", "Egret!")])
    quit(start("p Earlier answer: Heron, on 1 picture of other shoots"))

    write_file("subjects.txt", subjects_text().replace("Heron = grey heron", "Stork"))
    third = start("“Egret!” in B")
    expect not screen(third).contains("Earlier")
    press(third, "p", "has no earlier answer")
    quit(third)
  })
}
