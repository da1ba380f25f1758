// Removing, restoring, adding and changing, on a whole shoot or on one picture.
import ./fixtures { example_tree, heron, shoots_of, trout }
import ./harness { Desk, desk_of, desk_tagged, desk_with, down, left, right, trips, up }
import ./review { Review }

test "x removes a subject from the shoot, u takes back just that, and r restores it everywhere" {
  var desk = desk_tagged(["heron, trout", "heron", "heron"])
  at_start = desk.exported()
  desk.press("\t{down}{down}{right}xs")
  desk.select("Heron")
  expect desk.shows("Heron 2 0 1")

  desk.press("x")
  expect desk.exported() == [trout, "", ""] and desk.shows("2 pictures changed.")
  expect desk.shows("Heron 0 0 3") and desk.shows("Nature › Animals › Birds › Heron")
  desk.press("u")
  expect desk.exported() == [at_start[0], heron, ""] and desk.shows("Heron 2 0 1")
  desk.press("r")
  expect desk.exported() == at_start and desk.shows("1 picture changed.")
}

test "x reaches a subject that's over the limit, and r says when the limit cuts another" {
  var desk = desk_tagged(["heron, reeds, dawn"])
  desk.press("s")
  desk.select("Time of day")
  desk.press("x")
  expect desk.shows("Time of day 0 0 1")
  desk.select("Birds")
  desk.press("x")
  desk.select("Time of day")
  desk.press("r")
  expect desk.shows("Time of day 1 0 0") and not desk.screen.contains("cuts")
  desk.select("Birds")
  desk.press("r")
  expect desk.shows("1 picture changed. The limit now cuts a keyword on 1 picture.")
}

test "undo returns to the correction's shoot and subject, and skips one that changed nothing" {
  var desk = trips()
  at_start = desk.exported()
  desk.press("s{right}{down}xx")
  expect desk.exported() == at_start[..2] + ["Turkey (bird); Animals"]
  expect desk.shows("0 pictures changed.")
  desk.press("{left}rs\tu")
  expect desk.shows("Undone: Birds is removed from 1 picture of Trip (Bo).")
  expect desk.shows("Shoot 2 of 2") and desk.shows("Animals › Birds")
  expect desk.exported() == at_start
  desk.press("u")
  expect desk.shows("There's nothing to undo.")
}

// One picture of the shoot A, to which these subjects were added in an earlier run.
fn desk_with_additions(tags: Str, added: List<Text>) -> Desk {
  var decided = Decisions.new()
  shoot = batch.ShootId { name: "A" }
  var edits = copy decided.edits(shoot, "1.jpg")
  edits.added = added
  _ = decided.revise(shoot, Map.of_pairs([(Text("1.jpg"), edits)]))
  Desk(Review.new(example_tree(), shoots_of("A,1.jpg,Mist,{tags}"), decided))
}

test "additions come after the photographer's tags, in order, and a lost one doesn't apply" {
  var desk = desk_with_additions("heron", ["Trout", "Gone", "Nest"])
  expect desk.exported() == ["Heron; Trout; Nest; Birds; Fish; Animals; Nature"]
  expect desk.shows("don't apply: Gone")
}

test "the screens tell additions from the photographer's tags" {
  var desk = desk_with_additions("heron; dawn", ["Trout", "Birds", "Sunrise"])
  desk.press("\t")
  expect desk.shows("Tags: heron, dawn") and desk.shows("You added: Trout, Birds, Sunrise")
  expect desk.shows("2 Trout added") and desk.shows("Birds added, and from Heron")
  expect desk.shows("Sunrise tagged, and added") and not desk.shows("Heron added")
  desk.press("s")
  desk.select("Trout")
  expect desk.shows("Tags: none") and desk.shows("You added it to 1 picture")
}

test "an addition is a clue until it's removed, and leaves the tag open" {
  var desk = desk_with_additions("crane", ["Excavator"])
  expect desk.shows("1 Crane (machine) ◂ Enter") and desk.shows("■■■■■ excavator")
  expect desk.shows("1 of 1 tag open")
  desk.press("\t{right}x\t")
  expect desk.exported() == [""] and not desk.shows("◂ Enter")
}

test "adding leaves out a picture that the subject was removed from, until it's added there" {
  var desk = desk_tagged(["heron", "heron, dawn", "heron, dawn"])
  desk.press("\t{down}{down}{right}{down}xsaSunrise\r")
  both = "Heron; Sunrise; Birds; Animals; Nature; Time of day"
  expect desk.exported() == [both, both, heron]
  expect desk.shows("1 picture changed. 1 was left out: 3.jpg.")

  desk.press("saSunrise\r")
  expect desk.exported() == [both, both, both] and desk.shows("Sunrise is added to 3.jpg.")
  expect not desk.shows("You added:")
  desk.press("{up}{up}su")
  expect desk.exported() == [both, both, heron] and desk.screen.contains("╭ 3.jpg")
}

test "an addition obeys the order and the limit, and can be removed" {
  var desk = desk_tagged(["heron, reeds, dawn"])
  at_start = "Heron; Reeds; Sunrise; Birds; Wetland; Animals; Landscape; Nature"
  expect desk.exported() == [at_start]
  desk.press("saTrout\r")
  expect desk.exported() == ["Heron; Reeds; Trout; Sunrise; Birds; Wetland; Fish; Animals"]
  expect desk.shows("The limit now cuts a keyword on 1 picture.")
  desk.select("Landscape")
  expect desk.shows("Landscape 0 1 0")
  desk.select("Trout")
  desk.press("x")
  expect desk.exported() == [at_start]
}

test "adding a tag's meaning heeds its captions and my decisions, and leaves it open" {
  tags = "crane, heron"
  var desk = desk_with([(tags, "Mist"), (tags, "A tower crane"), (tags, "Mist")])
  desk.press("{down}{down}dsaCrane (bird)\r")
  expect desk.shows("1 picture changed. 2 were left out: 2.jpg, 3.jpg.")
  expect desk.exported() == ["Heron; Crane (bird); Birds; Animals; Nature", heron, heron]

  desk.press("s")
  expect desk.shows("? 1 picture to decide") and desk.shows("! 1 picture set apart:")
}

test "adding leaves out a picture whose tag I gave another meaning" {
  var desk = desk_tagged(["crane"])
  desk.press("2saCrane (bird)\r")
  expect desk.shows("0 pictures changed. 1 was left out: 1.jpg.")
}

test "a tag with one meaning doesn't keep it out, even if it was discarded" {
  var desk = desk_tagged(["herons"])
  desk.press("dsaHeron\r")
  expect desk.exported() == [heron]
}

test "a picture that already has the subject isn't changed or left out" {
  var desk = desk_tagged(["crane, sandhill crane", "dawn"])
  desk.press("dsaCrane (bird)\raCrane (bird)\r")
  expect desk.shows("0 pictures changed.") and not desk.shows("left out:")
  desk.press("u")
  expect desk.exported() == ["Crane (bird); Birds; Animals; Nature", "Sunrise; Time of day"]
}

test "the notice has its counts, however many pictures it has to name" {
  pictures = [("heron, reeds, dawn", "Mist")] + List.filled(1200, ("crane", "A tower crane"))
  var desk = desk_with(pictures)
  desk.press("saCrane (bird)\r")
  expect desk.screen.words()
    .list()
    .join(" ")
    .contains(
      "1 picture changed. The limit now cuts a keyword on 1 picture. 1,200 were left out: 2.jpg, 3.jpg,"
    )
}

fn Desk.change(edit self, from: Str, to: Str) {
  @select(from)
  @press("c{to}\r")
}

test "a tag that was taken without asking is changed for one shoot, and joins the queue" {
  var desk = trips()
  at_start = desk.exported()
  desk.press("s")
  desk.select("Birds")
  desk.press("c")
  expect desk.shows("Birds is only there as a broader subject, so it can't be changed.")
  expect desk.state.search is none and desk.state.work.revision == 0

  desk.change("Turkey (bird)", "Türkiye")
  turkey = "Turkey (bird); Birds; Animals"
  expect desk.exported() == ["Istanbul; Türkiye; Places", "Türkiye; Places", turkey]
  expect desk.shows("Places › Türkiye") and desk.shows("Tags: turkey")
  desk.press("s")
  expect desk.shows("✓ turkey 2") and desk.shows("✓ 2 pictures: Türkiye")
  expect desk.state.work.entries.map(entry => entry.shoot) == [0]
  desk.press("r")
  expect desk.exported() == at_start

  desk.press("u")
  expect desk.shows("✓ 2 pictures: Türkiye")
  desk.press("us")
  expect desk.exported() == at_start and desk.shows("Every tag has exactly one meaning.")
}

test "a tag that joins the queue doesn't move me, or an earlier step of undo, to another" {
  var desk = desk_of("A,1,,heron\nB,1,,crane\nC,1,,kite")
  desk.press("ds{left}{left}")
  desk.change("Heron", "Trout")
  desk.press("s")
  expect desk.shows("✓ heron 1") and desk.shows("“kite” in C")
  desk.press("uu")
  expect desk.shows("“crane” in B") and not desk.shows("heron")
}

test "changing leaves out a caption that disagrees, until it's changed on that picture" {
  var desk = desk_with([("crane, dawn", "Mist"), ("crane, dawn", "A sandhill crane")])
  desk.press("1s")
  bird = "Crane (bird); Sunrise; Birds; Animals; Nature; Time of day"
  machine = "Crane (machine); Sunrise; Machinery; Construction; Industry; Time of day"
  expect desk.exported() == [bird, bird]
  for notice in ["1 picture changed.", "0 pictures changed."] {
    desk.change("Crane (bird)", "Crane (machine)")
    expect desk.exported() == [machine, bird] and desk.shows("{notice} 1 was left out: 2.jpg.")
  }

  desk.press("s\t{down}{right}cCrane (machine)\r")
  expect desk.exported() == [machine, machine]
  desk.press("uu")
  expect desk.exported() == [bird, bird]
}

test "an addition ranks an open tag's meanings, as it's changed and removed" {
  var desk = desk_tagged(["crane"])
  expect not desk.shows("◂ Enter")
  desk.press("saExcavator\rs")
  expect desk.shows("Crane (machine) ◂ Enter") and desk.shows("1 of 1 tag open")
  expect desk.exported() == ["Excavator; Machinery; Construction; Industry"]

  desk.press("s")
  desk.change("Excavator", "Heron")
  desk.press("s")
  expect desk.shows("Crane (bird) ◂ Enter") and desk.exported() == [heron]

  desk.press("s")
  desk.select("Heron")
  desk.press("xs")
  expect not desk.shows("◂ Enter")
}

test "changing leaves out a picture that the new subject was removed from, unless it's alone" {
  var desk = desk_tagged(["trout, heron", "heron"])
  desk.press("\t{right}xs")
  desk.change("Heron", "Trout")
  expect desk.exported() == [heron, trout] and desk.shows("1 was left out: 1.jpg.")
  desk.press("s{right}cTrout\r")
  expect desk.exported() == [trout, trout]
}

test "a changed addition keeps its place, and two that become the same count once" {
  var desk = desk_with_additions("", ["Heron", "Nest", "Feathers"])
  desk.press("s")
  desk.change("Heron", "Feathers")
  expect desk.exported() == ["Feathers; Nest; Birds; Animals; Nature"]
  expect desk.state.work.edits(0).added == ["Feathers", "Nest"]
}

test "a removed keyword can't be changed, and a change to the same subject is no step" {
  var desk = desk_tagged(["night"])
  desk.press("\tc")
  expect desk.state.search is none
  desk.press("{right}cNight\ru")
  expect desk.shows("There's nothing to undo.") and desk.state.work.entries.is_empty()
  desk.press("x" + each("c", "sc"))
  expect desk.shows("Night is removed, so it can't be changed.")
}
