import ./harness { desk_tagged, down, example, left, right, trips }

test "with an empty queue, s lists the first shoot's subjects in the vocabulary's order" {
  var desk = trips()
  desk.press("s")
  expect desk.shows("Trip (Ann)") and desk.shows("Subject Exported Over the limit Removed")
  for name in ["Animals", "Birds", "Turkey (bird)"] { expect desk.shows("{name} 2 0 0") }
  for name in ["Places", "Türkiye", "Istanbul"] { expect desk.shows("{name} 1 0 0") }
  expect desk.state.shoot.tallies.map(tally => desk.state.work.tree.name(tally.subject))
    == ["Animals", "Birds", "Turkey (bird)", "Places", "Türkiye", "Istanbul"]
}

test "the selected subject has its place in the tree, its tags and its pictures" {
  var desk = trips()
  desk.press("s")
  expect desk.shows("At the top of the tree") and desk.shows("Tags: none")
  desk.select("Turkey (bird)")
  expect desk.shows("Animals › Birds › Turkey (bird)") and desk.shows("Tags: turkey")
  expect desk.shows("1.jpg The old town") and desk.shows("2.jpg A ferry")
}

test "pictures are counted as exported, over the limit or removed, and listed as space allows" {
  var desk = desk_tagged(["dawn", "heron, reeds, Dawn"] + List.filled(9, "sunrise"))
  desk.press("\t{right}{down}xs")
  desk.select("Time of day")
  expect desk.shows("Time of day 9 1 1")
  expect desk.shows("1.jpg (removed) Mist") and desk.shows("2.jpg (over the limit) Mist")
  expect desk.shows("3.jpg Mist") and desk.shows("and 8 more")
  desk.select("Sunrise")
  expect desk.shows("Sunrise 11 0 0") and desk.shows("Tags: dawn, sunrise")
}

test "s opens on the current shoot, the arrows change shoots, and s goes back to the same place" {
  var desk = example()
  desk.press(each(right.repeat(5), "\t{down.repeat(7)}"))
  before = desk.screen
  desk.press("s")
  expect desk.shows("Night shift (Tom Okafor)") and desk.shows("Shoot 2 of 3")
  desk.press(right.repeat(3))
  expect desk.shows("Street festival (Mei Tanaka)")
  desk.press("{left.repeat(5)}\t")
  expect desk.shows("Marsh at dawn (Ines Duarte)") and desk.shows("Shoot 1 of 3")
  desk.press("s")
  expect desk.screen == before
}

test "a shoot with no keywords says so, and u and e work as usual" {
  var desk = desk_tagged(["crane"])
  desk.press("dse")
  expect desk.shows("These pictures have no keywords.") and desk.state.export is :requested
  desk.press("u")
  expect desk.shows("? 1 picture to decide")
}
