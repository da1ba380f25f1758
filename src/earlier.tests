// Which answer is the earlier one, when it's shown, and what `p` does with it.
import server/scenarios { write_file }
import ./decisions { Choice }
import ./fixtures {
  bird_alone, decide, example_tree, heron, machine_alone, shoots_of, subject, subjects_text, trout,
}
import ./harness { Desk, desk_of, desk_over, down, left, up }
import ./machine { keywords_after, press, quit, screen, start, write_pictures }
import ./main { with_machine }

// Each picture has its shoot's name, and a subject's name or "-" for a discard. Returns the earlier
// answer in shoot A.
fn earlier_after(pictures: [(Str, Str)]) -> Earlier? {
  var decided = Decisions.new()
  for at, (shoot, name) in pictures {
    choice: Choice = if name == "-" { :discarded } else { :meaning(name) }
    decide(edit decided, shoots_of("{shoot},{at}.jpg,,egret")[0], [0], :choose("egret", choice))
  }

  find(example_tree(), decided, ShootId { name: "A" }, "egret")
}

fn heron_answer(count: Int, source: Source) -> Earlier {
  Earlier { answer: :subject(subject(example_tree(), "Heron")), count, source }
}

test "one picture of this shoot outweighs any number of others" {
  expect earlier_after([("B", "Birds"), ("A", "Heron"), ("B", "Birds"), ("C", "Heron")])
    == heron_answer(1, :this_shoot)
}

test "other shoots' pictures are counted together, and a discard is an answer" {
  expect earlier_after([("B", "Heron"), ("B", "-"), ("C", "Heron")])
    == heron_answer(2, :other_shoots)
  expect earlier_after([("B", "Heron"), ("B", "-"), ("C", "-")])
    == Earlier { answer: :discarded, count: 2, source: :other_shoots }
}

test "a tie for the most leaves no answer, and other shoots don't break it" {
  expect earlier_after([]) is none
  expect earlier_after([("B", "Heron"), ("C", "-")]) is none
  expect earlier_after([("A", "Heron"), ("A", "Birds"), ("B", "Heron")]) is none
  expect earlier_after([("A", "-"), ("A", "Birds"), ("A", "Heron"), ("A", "Heron")])
    == heron_answer(2, :this_shoot)
}

test "a subject that has left the vocabulary doesn't win, tie or keep other shoots out" {
  expect earlier_after([("A", "Gone")]) is none
  expect earlier_after([("A", "Gone"), ("A", "Heron")]) == heron_answer(1, :this_shoot)
  expect earlier_after([("A", "Gone"), ("B", "Heron")]) == heron_answer(1, :other_shoots)
}

test "a subject is one answer, in whatever case its name was saved" {
  expect earlier_after([("A", "HERON"), ("A", "Birds"), ("A", "Heron")])
    == heron_answer(2, :this_shoot)
}

// Shoots A, B and so on, with this many pictures each, all tagged alike.
fn desk_with_shoots(tags: Str, sizes: [Size]) -> Desk {
  var rows = ""
  for shoot, size in sizes {
    for at in 1..=size {
      rows.add("{"ABC"[shoot..shoot + 1]},{at}.jpg,Mist,\"{tags}\"\n")
    }
  }

  desk_of(rows)
}

test "the earlier answer is shown while the tag is open, and settles nothing" {
  var desk = desk_with_shoots("egret", [2, 2])
  expect not desk.screen.contains("Earlier")

  screen = desk.press("/Heron\r")
  expect screen.contains("“egret” in B")
  expect screen.contains("p Earlier answer: Heron, on 2 pictures of other shoots")
  expect desk.exported() == [heron, heron, "", ""]

  expect not desk.press(each(left, "d", "u", "\t", "s")).contains("Earlier")
}

test "an earlier answer leaves the ranking and Enter as they are" {
  var desk = desk_of("A,1.jpg,Mist,crane; heron\nB,1.jpg,Mist,crane; excavator")
  screen = desk.press("\r")
  expect screen.contains("p Earlier answer: Crane (bird), on 1 picture of other shoots")
  expect screen.contains("1 Crane (machine) ◂ Enter")

  desk.press("\r")
  expect desk.exported()[1] == "Crane (machine); Excavator; Machinery; Construction; Industry"
}

test "a changed tag is an earlier answer as soon as the queue is shown again" {
  var desk = desk_with_shoots("egret", [1, 1])
  screen = desk.press("/Heron\rs{left}{down.repeat(3)}cTrout\rs")
  expect screen.contains("“egret” in B") and screen.contains("Earlier answer: Trout, on 1 picture")
  expect desk.press("us").contains("Earlier answer: Heron, on 1 picture")
}

test "the earlier answer fits beside long names, ten meanings and a long notice" {
  name = "Set (the scenery that is built for a play or a film or a television show)"
  subjects = List.filled_by(9, at => "Set ({at + 1})").join("\n") + "\n{name}"
  shoot = "Backstage at the winter festival ".repeat(3).trim()
  var desk = desk_over(subjects, "A,1,,set\n{shoot},1,Mist,set")
  desk.press("/scenery\r")
  desk.state.notice = "A long notice. ".repeat(20)
  desk.draw()

  words = desk.screen.words().list().join(" ")
  expect words.contains("p Earlier answer: {name}, on 1 picture of other shoots")
  for shown in [shoot, "and 1 more", "Mist", "q quit"] { expect words.contains(shown) }
}

test "p repeats another shoot's answer, and one undo takes back just that" {
  var desk = desk_with_shoots("egret", [2, 2])
  expect desk.press("p").contains("Nothing changed: “egret” has no earlier answer.")
  expect desk.state.work.revision == 0

  expect desk.press("/Heron\rp").contains("“egret” is Heron on 2 pictures of B.")
  expect desk.exported() == [heron, heron, heron, heron]
  expect desk.press("u").contains("? 2 pictures to decide")
  expect desk.exported() == [heron, heron, "", ""]
}

test "p repeats a discard, and moves on to the next shoot" {
  var desk = desk_with_shoots("moody, trout", [1, 1, 1])
  expect desk.press("d").contains("answer: discard, on 1 picture of other shoots")

  screen = desk.press("p")
  expect screen.contains("“moody” is discarded on 1 picture of B.")
  expect screen.contains("“moody” in C")
  expect screen.contains("answer: discard, on 2 pictures of other shoots")

  expect desk.press("p").contains("All tags are settled.")
  expect desk.exported() == List.filled(3, Text(trout))
}

test "the most pictures win, and after a tie p is no step of undo" {
  var desk = desk_with_shoots("egret", [3, 1, 1])
  keys = "/Heron\r/Birds\r"
  expect desk.press(keys).contains("answer: Heron, on 3 pictures of other shoots")

  desk = desk_with_shoots("egret", [1, 1, 1])
  expect not desk.press(keys).contains("Earlier")
  expect desk.press("p").contains("has no earlier answer")
  expect desk.exported() == [heron, "Birds; Animals; Nature", ""]
  expect desk.press("u").contains("Undone: “egret” is Birds on 1 picture of B.")
  expect desk.exported() == [heron, "", ""]
}

test "p gives this shoot's own answer to its open pictures, though a settled one is selected" {
  var desk = desk_with_shoots("crane", [3, 3])
  screen = desk.press("1{down}2")
  expect screen.contains("p Earlier answer: Crane (machine), on 1 picture of this shoot")

  desk.press(down.repeat(9))
  expect desk.state.queue.selected_group()?.standing is some(:chosen(_))
    and desk.state.queue.rows[desk.state.queue.row].member == 0
  expect desk.press("p").contains("“crane” is Crane (machine) on 2 pictures of B.")
  expect desk.exported()
    == [bird_alone, bird_alone, bird_alone, machine_alone, machine_alone, machine_alone]
}

test "p never overrules a caption, however often it's pressed" {
  caption = each("A tower crane", "Diggers on the building site")
  var desk = desk_of("A,1,Mist,crane\nB,1,{caption},crane\nB,2,Mist,crane")
  expect desk.press("1{down.repeat(9)}p")
    .contains("1 caption disagreed and stayed out. “crane” is Crane (bird) on 1 picture of B.")
  expect desk.state.queue.row == 0 and desk.exported() == [bird_alone, "", bird_alone]

  expect desk.press("p{down}p")
    .contains("Nothing changed: every open picture's caption disagrees with Crane (bird).")
  expect desk.exported() == [bird_alone, "", bird_alone]
  desk.press("u")
  expect desk.exported() == [bird_alone, "", ""]
}

test "p doesn't overrule a shoot whose only caption disagrees" {
  var desk = desk_of("A,1,Mist,crane\nB,1,A tower crane,crane")
  expect desk.press("1p").contains("caption disagrees with Crane (bird)")
  expect desk.exported() == [bird_alone, ""]
}

test "p reaches a picture that's set apart, if its caption agrees or the answer is a discard" {
  (key, standing) = each(("2", "✓ 2 pictures: Crane (machine)"), ("d", "✗ 2 pictures: discarded"))
  var desk = desk_of("A,1,Mist,crane\nB,1,Mist,crane; heron\nB,2,A gantry,crane")
  expect desk.press(key).contains("! 1 picture set apart")
  expect desk.press("p").contains(standing)
}

test "p says why it does nothing on a settled tag, or in an empty queue" {
  var desk = desk_with_shoots("egret", [1, 2])
  expect desk.press("d/Heron\r{left}p").contains("“egret” is already settled here.")
  expect desk.exported() == ["", heron, heron]

  desk = desk_with_shoots("heron", [1])
  expect desk.press("p").contains("Nothing changed: no tag needs an answer.")
}

test "p does nothing in a dialog, or on another screen" {
  var desk = desk_with_shoots("egret", [1, 1])
  desk.press("/Heron\r" + each("/p", "ep", "\tp", "sp"))
  expect desk.exported() == [heron, ""]
}

test "p gives late pictures their shoot's answer, and leaves a discarded one alone" with scenarios {
  with_machine(() => {
    pictures = ["1.jpg", "2.jpg", "3.jpg", "4.jpg", "5.jpg"].map(file => ("A", file, "crane"))
    write_pictures(pictures[..3])
    first = start("1 of 1 tag open")
    press(first, down.repeat(3) + "d", "✗ 1 picture: discarded")
    press(first, up.repeat(3) + "1", "All tags are settled")
    quit(first)

    write_pictures(pictures)
    second = start("p Earlier answer: Crane (bird), on 2 pictures of this shoot")
    expect keywords_after(second, "pe") == [bird_alone, bird_alone, "", bird_alone, bird_alone]
    expect screen(second).contains("Exported 5 pictures")

    press(second, "p", "Nothing changed")
    press(second, "u", "? 2 pictures to decide")
    expect screen(second).contains("✓ 2 pictures: Crane (bird)")
    press(second, "p", "All tags are settled")
    quit(second)
    quit(start("All tags are settled"))
  })
}

test "an answer outlasts its shoot's pictures, but not its subject" with scenarios {
  with_machine(() => {
    write_pictures([("A", "1.jpg", "egret")])
    first = start("1 of 1 tag open")
    press(first, "/Heron\r", "All tags are settled")
    quit(first)

    write_pictures([("B", "1.jpg", "Egret!")])
    quit(start("p Earlier answer: Heron, on 1 picture of other shoots"))

    write_file("subjects.txt", subjects_text().replace("Heron = grey heron", "Stork"))
    third = start("“Egret!” in B")
    expect not screen(third).contains("Earlier")
    press(third, "p", "has no earlier answer")
    quit(third)
  })
}
