import ./fixtures { heron, trout }
import ./harness { desk_of, desk_tagged, down, right, screen_after, up }

test "Tab shows the picture's keywords, and why each is there" {
  screen = screen_after("\r\t")
  expect screen.contains("1 Crane (bird)") and screen.contains("8 of 8 keywords allowed")
  expect screen.contains("Wetland  tagged, and from Reeds")
    and screen.contains("Birds  from Crane (bird)")
  expect screen.contains("Time of day  over the limit")
  expect screen_after("\t").contains("Tags: crane (open), marsh")
  expect screen_after("{down}{down}\t").contains("╭ marsh-02.jpg")
  expect screen_after("\t{down}\t\t").contains("╭ marsh-02.jpg")
}

test "x removes a keyword from one picture, and says what went with it" {
  var desk = desk_of("A,1,,heron; reeds\nA,2,,heron")
  screen = desk.press("\t{right}x")
  expect screen.contains("Heron is removed from 1, along with Birds, Animals.")
  expect desk.exported() == ["Reeds; Wetland; Landscape; Nature", heron]
}

test "a removal is taken back by x on its row, or by undo from either screen" {
  var desk = desk_of("A,1,,heron; reeds; crane")
  before = desk.exported()
  screen = desk.press("\t{right}x" + each(down.repeat(9) + "x", "u", "\tu"))
  expect desk.exported() == before and screen.contains("1 Heron")
}

test "a keyword that's restored with nothing to support it isn't said to have gone" {
  var desk = desk_tagged(["night"])
  desk.press("\t{right}{down}x{up}xx")
  expect desk.shows("Time of day is restored to 1.jpg.") and desk.exported() == [""]
}

test "Enter goes to the keywords, Delete removes one, and Esc goes back to the pictures" {
  var desk = desk_tagged(["heron, trout"])
  desk.press("\t\r\x1b[3~")
  expect desk.shows("Heron is removed from 1.jpg, along with Birds.")

  before = desk.press("\x1b")
  expect desk.press("x") == before and desk.exported() == [trout]
}

test "x does nothing until a keyword is selected" {
  expect screen_after("\tx") == screen_after("\t")
}
