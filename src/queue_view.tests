import ./harness { desk_of, desk_tagged, down, left, right, screen_after, up }

test "the first screen ranks the meanings, and shows why a picture is set apart" {
  screen = screen_after("")
  expect screen.contains("“crane” in Marsh at dawn (Ines Duarte)")
  expect screen.contains("1 Crane (bird) ◂ Enter  Nature › Animals › Birds")
  expect screen.contains("! 1 picture set apart: Crane (machine)?")
  expect screen.contains("[tower crane, building")
}

test "Enter follows the group that's selected" {
  expect screen_after("\r").contains("3 Crane (machine) ◂ Enter")
  expect screen_after("\r\r{left}").contains("✓ 1 picture: Crane (machine)")
}

test "the same tag is asked again in the next shoot, with its own ranking" {
  screen = screen_after("\r\r" + right.repeat(4))
  expect screen.contains("“crane” in Night shift") and screen.contains("1 Crane (machine) ◂ Enter")
  expect screen.contains("? 2 pictures to decide")
}

test "a digit chooses, d discards, r reopens and u undoes" {
  expect screen_after("{down}2").contains("✓ 1 picture: Crane (origami)")
  expect screen_after("d").contains("✗ 3 pictures: discarded")
  expect screen_after("dd{left}r").contains("? 3 pictures to decide")
  expect screen_after("du").contains("Undone: “crane” is discarded on 3 pictures")
  expect screen_after("9") == screen_after("")
}

test "the up and down keys never leave the tag" {
  expect screen_after(right + each(up, down).repeat(20)).contains("“bank” in Marsh")
}

test "n goes around to the next open tag, and skips one that's settled" {
  var desk = desk_of("A,1.jpg,Mist,crane\nB,1.jpg,Mist,crane\nC,1.jpg,Mist,crane")
  desk.press("{right}d")
  expect desk.shows("“crane” is discarded on 1 picture of B.") and desk.shows("“crane” in C")
  expect desk.press("n").contains("“crane” in A")
  expect desk.press("n").contains("“crane” in C")
}

test "Space lists all of a long group, so that its last picture can be decided alone" {
  var desk = desk_tagged(List.filled(5, "crane, heron"))
  expect desk.shows("? 5 pictures to decide Space lists all")
  expect desk.screen.count(".jpg Mist") == 3

  desk.press(" ")
  expect desk.screen.count(".jpg Mist") == 5 and not desk.shows("Space lists all")

  desk.press("{down.repeat(5)}d")
  expect desk.shows("? 4 pictures to decide") and desk.shows("✗ 1 picture: discarded")
  expect desk.state.queue.asked.groups[1].members.map(member => member.picture) == [4]
}
