// Which saved choices a new caption reopens, when a review starts.
import server/scenarios { write_file }
import ./fixtures { bird_alone, bird_and_heron, heron, subjects_text }
import ./harness { down }
import ./machine { keywords_after, press, quit, run_with, screen, start, write_captions }
import ./main { with_machine }

test "a choice is reopened by a new caption that disagrees, until I overrule that" with scenarios {
  with_machine(() => {
    write_captions("crane, heron", ["Mist", "Mist", "Mist"])
    run_with("\r", "All tags are settled")

    write_captions("crane, heron", ["A tower crane", "A crane in the reeds", "Mist"])
    second = start("Reopened 1 picture whose new caption disagrees.")
    expect screen(second).contains("! 1 picture set apart: Crane (machine)?")
    expect keywords_after(second, "ey") == [heron, bird_and_heron, bird_and_heron]
    press(second, "{down}1", "All tags are settled")
    quit(second)

    third = start("All tags are settled")
    expect not screen(third).contains("Reopened")
    expect keywords_after(third, "e") == [bird_and_heron, bird_and_heron, bird_and_heron]
    quit(third)
  })
}

test "so is a subject that came from p or from a change" with scenarios {
  // Each gives the first picture the bird, without choosing it there.
  keys = each("{down}{down}1p", "2s{down.repeat(3)}cCrane (bird)\r")
  with_machine(() => {
    write_captions("crane", ["Mist", "Mist"])
    run_with(keys, "Crane (bird) on")

    write_captions("crane", ["A tower crane", "Mist"])
    second = start("Reopened 1 picture")
    expect keywords_after(second, "ey") == ["", bird_alone]
    quit(second)
  })
}

test "a reopened choice is gone for good, though the run decides nothing" with scenarios {
  with_machine(() => {
    write_captions("crane, heron", ["Mist"])
    run_with("\r", "All tags are settled")
    write_captions("crane, heron", ["A tower crane"])
    run_with("u", "nothing to undo")

    write_captions("crane, heron", ["Mist"])
    third = start("1 of 1 tag open")
    expect not screen(third).contains("Reopened")
    quit(third)
  })
}

test "spacing alone doesn't reopen a choice that overruled its caption" with scenarios {
  (caption, expected) = each(
    (" A  tower\u{a0}crane,\tat\ndawn ", "All tags are settled"),
    ("A tower crane ,at dawn", "All tags are settled"),
    ("A tower\u{200b} crane, at dawn", "All tags are settled"),
    ("A tower crane, at dusk", "Reopened 1 picture"),
    ("A tower crane, atdawn", "Reopened 1 picture"),
  )

  with_machine(() => {
    write_captions("crane, heron", ["A tower crane, at dawn"])
    run_with("1", "“crane” is Crane (bird)")
    write_captions("crane, heron", [caption])
    quit(start(expected))
  })
}

test "a change of case alone reopens a choice that overruled its caption" with scenarios {
  with_machine(() => {
    write_captions("crane, heron", ["A tower crane"])
    run_with("1", "“crane” is Crane (bird)")

    write_captions("crane, heron", ["A Tower Crane"])
    second = start("Reopened 1 picture whose new caption disagrees.")
    expect keywords_after(second, "ey") == [heron]
    quit(second)
  })
}

test "a picture counts once, and keeps its discards, removals and additions" with scenarios {
  with_machine(() => {
    write_captions("crane, kite, seal, heron", ["Mist"])
    run_with("11dsxaNight\r", "Night is added")

    write_file("subjects.txt", subjects_text().replace("Kite (toy)", "Kite (toy) = box kite"))
    write_captions("crane, kite, seal, heron", ["A box kite, a gantry and a wax seal"])
    second = start("Reopened 1 picture whose")
    expect screen(second).contains("2 of 3 tags open")
    expect keywords_after(second, "ey") == ["Heron; Night; Birds; Animals; Time of day"]
    quit(second)
  })
}

test "each choice goes by the caption that it was made under" with scenarios {
  with_machine(() => {
    // The caption changes while the picture doesn't have the first tag.
    write_captions("crane, heron", ["Mist"])
    run_with("1", "“crane” is Crane (bird)")
    write_captions("seal, heron", ["A gantry and a wax seal"])
    run_with("1", "“seal” is Seal (animal)")

    write_captions("crane, seal", ["A gantry and a wax seal"])
    third = start("Reopened 1 picture")
    expect keywords_after(third, "ey") == ["Seal (animal); Mammals; Animals; Nature"]
    quit(third)
  })
}

test "a choice waits for its tag to come back, and is an earlier answer until then" with scenarios {
  with_machine(() => {
    write_captions("crane, heron", ["Mist"])
    run_with("\r", "“crane” is Crane (bird)")

    rows = "shoot,file,caption,tags\nA,1.jpg,A tower crane,heron\nB,1.jpg,Mist,crane"
    write_file("pictures.csv", rows)
    second = start("Earlier answer: Crane (bird), on 1 picture of other shoots")
    expect screen(second).contains("“crane” in B") and not screen(second).contains("Reopened")
    quit(second)

    write_file("pictures.csv", rows.replace("heron", "crane; heron"))
    third = start("Reopened 1 picture whose new caption disagrees.")
    press(third, "n", "“crane” in B")
    expect screen(third).contains("2 of 2 tags open") and not screen(third).contains("Earlier")
    quit(third)
  })
}

test "a choice that was saved without its caption applies whatever the caption" with scenarios {
  with_machine(() => {
    write_file(
      "work/decisions.json",
      `{"by_picture":[[{"shoot":{"photographer":"","name":"A"},"file":"1.jpg"},`
        + `{"choices":{"crane":{"meaning":"Crane (bird)"}},"removed":[],"added":[]}]],`
        + `"unsigned_keys":[]}`,
    )

    // The first run saves another decision about the picture.
    for (tag, caption) in [("moody", "A tower crane"), ("misty", "A gantry")] {
      write_captions("crane, heron, {tag}", [caption])
      process = start("1 of 2 tags open")
      press(process, "d", "All tags are settled")
      expect keywords_after(process, "e") == [bird_and_heron]
      quit(process)
    }
  })
}

test "the first screen has both the reopened pictures and the lost subjects" with scenarios {
  with_machine(() => {
    write_captions("crane, heron", ["Mist", "Mist"])
    run_with("\rsaNight\r", "Night is added")

    write_file("subjects.txt", subjects_text().replace("  Night\n", ""))
    write_captions("crane, heron", ["A gantry", "A paper crane"])
    second = start("Reopened 2 pictures whose new captions disagree.")
    expect screen(second).contains("don't apply: Night")
    quit(second)
  })
}
