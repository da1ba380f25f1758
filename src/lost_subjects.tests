// What happens to decisions whose subjects have left the vocabulary.
import json
import random
import server/scenarios { HostProcess, write_file }
import ./batch
import ./decisions { Decisions }
import ./fixtures { decide, pictures_text, subjects_text, trout }
import ./harness { right }
import ./machine { keywords_after, press, quit, run_with, screen, start, write_captions }
import ./main { with_machine }

test "a choice whose subject was renamed is asked again, and isn't forgotten" with scenarios {
  with_machine(() => {
    first = start("11 of 11 tags open")
    press(first, "\r\r", "10 of 11 tags open")
    quit(first)

    write_file("subjects.txt", subjects_text().replace("Crane (bird)", "Crane (wader)"))
    second = start("11 of 11 tags open")
    expect screen(second).contains("don't apply: Crane")
    press(second, "n\r", "10 of 11 tags open")
    quit(second)

    write_file("subjects.txt", subjects_text())
    quit(start("9 of 11 tags open"))
  })
}

// Runs a review whose folder has each change for the example's first picture, and quits. Returns
// all that the terminal was sent.
fn output_after(changes: [decisions.Change]) -> Text {
  var decided = Decisions.new()
  shoot = batch.parse(pictures_text())[0]
  for change in changes { decide(edit decided, shoot, [0], change) }
  write_file("work/decisions.json", json.encode(decided))

  process = start("tags open")
  quit(process)
  process.terminal_output()
}

test "the last of 20 removed keywords is named, when all have been renamed" with scenarios {
  with_machine(() => {
    removals = List.filled_by(20, at => decisions.Change.remove("Renamed-{at + 1}"))
    expect output_after(removals).contains("Renamed-20")
  })
}

test "every subject that has left is named, however many there are and however long" (seed: u64)
    with scenarios {
  var rng = random.new(seed), names = List<Text>(), changes = List<decisions.Change>()
  for at in 0..rng.between(1, 300) {
    name = "Gone-{"x".repeat(rng.below(40))}({at})"
    changes.push(if rng.chance(0.5) { :remove(name) } else { :choose("tag {at}", :meaning(name)) })
    names.push(name)
  }

  with_machine(() => {
    output = output_after(changes)
    expect names.filter(name => not output.contains(name)).is_empty()
  })
}

// Discards "crane" and removes Children from 1.jpg. Then it starts again, once the machine has left
// the vocabulary and Children has a new name.
fn start_after_renaming() -> HostProcess {
  birds = "limit: 9\nBirds\n Crane (bird)\nMachinery\n"
  write_file("subjects.txt", "{birds} Crane (machine)\nPeople\n Children = kids")
  write_file(
    "pictures.csv",
    "shoot,file,caption,tags\nPark,1.jpg,,crane; kids\nPark,2.jpg,,crane; kids",
  )

  first = start("1 of 1 tag open")
  press(first, "d\t{right}x", "Children is removed from 1.jpg")
  quit(first)

  write_file("subjects.txt", "{birds}People\n Child = kids")
  start("don't apply: Children")
}

test "reopening a tag that now has one meaning names that meaning" with scenarios {
  with_machine(() => {
    process = start_after_renaming()
    press(process, "r", "on 2 pictures of Park.")
    expect screen(process).contains("“crane” now stands for Crane (bird) on 2 pictures")
    expect not screen(process).contains("reopened")
    quit(process)
  })
}

test "after quitting, the terminal says where a renamed subject was removed" with scenarios {
  with_machine(() => {
    process = start_after_renaming()
    quit(process)
    expect screen(process).contains("  Children\n    removed from 1.jpg in Park")
    expect not screen(process).contains("2.jpg")
  })
}

test "each lost subject is listed with just the loaded pictures that it was removed from" (
  seed: u64,
) with scenarios {
  var rng = random.new(seed), decided = Decisions.new(), expected = Map<Text, List<Text>>()
  headings = "photographer,shoot,file,caption,tags\n"
  var rows = "{headings},Other,1,,crane\n"
  for (photographer, title) in [("", "Park"), ("Ann", "Park (Ann)"), ("Bo", "Park (Bo)")] {
    for file in ["1.jpg", "2.jpg", "3.jpg"] {
      row = "{photographer},Park,{file},,\n"
      is_loaded = rng.chance(0.7)
      if is_loaded { rows.add(row) }
      for name in rng.sample(["Gone", "Renamed", "Heron"], rng.below(4)) {
        is_removal = rng.chance(0.7)
        change: decisions.Change = if is_removal {
          :remove(name)
        } else {
          :choose(name.lower_ascii(), :meaning(name))
        }

        decide(edit decided, batch.parse(headings + row)[0], [0], change)
        if not is_loaded or name == "Heron" { continue }

        edit places = expected.get_or_insert(name, [])
        if is_removal { places.push("removed from {file} in {title}") }
      }
    }
  }

  with_machine(() => {
    write_file("pictures.csv", rows)
    write_file("work/decisions.json", json.encode(decided))
    process = start("tag open")
    quit(process)
    var listed = Map<Text, List<Text>>(), name = ""
    for line in screen(process).trim().lines()[1..] {
      if line.starts_with("    ") {
        listed[name].push(line.trim())
      } else {
        name = line.trim()
        expect not listed.has(name)
        listed[name] = []
      }
    }

    expect listed == expected
  })
}

test "an addition is saved with its picture, and is reported if its subject leaves" with scenarios {
  with_machine(() => {
    rows = "shoot,file,caption,tags\nRiver,1.jpg,Mist,trout\n"
    write_file("pictures.csv", rows)
    first = start("All tags are settled")
    press(first, "saNight\r", "1 picture changed")
    quit(first)

    write_file("pictures.csv", "{rows}River,2.jpg,Mist,trout")
    second = start("All tags are settled")
    expect keywords_after(second, "e")
      == ["Trout; Night; Fish; Animals; Nature; Time of day", trout]
    quit(second)

    write_file("subjects.txt", subjects_text().replace("  Night\n", ""))
    third = start("don't apply: Night")
    expect keywords_after(third, "e") == [trout, trout]
    quit(third)
    expect screen(third).contains("  Night\n    added to 1.jpg in River")
    expect not screen(third).contains("2.jpg")
  })
}

test "the first screen names lost additions in the order that I made them" with scenarios {
  with_machine(() => {
    write_captions("trout", ["Mist"])
    run_with("saNight\raSunset\r", "Sunset is added")

    subjects = subjects_text().replace("  Night\n", "").replace("  Sunset = dusk\n", "")
    write_file("subjects.txt", subjects)
    second = start("don't apply")
    notice = "Decisions about 2 subjects that left the vocabulary don't apply"
      + " (quit to see them all): Night; Sunset"
    expect screen(second).words().list().join(" ").contains(notice)
    expect keywords_after(second, "e") == [trout]
    quit(second)
  })
}
