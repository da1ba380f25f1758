import ./decisions { Decisions }
import ./fixtures { shoots_of }
import ./harness { Desk, desk_of, desk_over, down, example, screen_after }
import ./outline
import ./review { Review }
import ./vocabulary { SubjectId }

test "a search maps an unknown tag to any subject, by a word of its name or a synonym" {
  var desk = desk_of("A,1,,quayside")
  expect desk.screen.contains("This isn't in the vocabulary.")
  desk.press(each("/Harb{down}\r", "/dock\r"))
  expect desk.exported() == ["Harbor; Shipping; Industry"]
}

test "a search has the form that was typed first" {
  name = each("Glass", "Glasses")
  var desk = desk_over("Glass\nGlasses", "A,1,,shiny")
  desk.press("/{name}\r")
  expect desk.exported() == [name]
}

test "a search finds an amount with or without its currency sign" {
  var desk = desk_over("$100 bill", "A,1,,banknote")
  desk.press(each("/100\r", "/$100\r"))
  expect desk.exported() == ["$100 bill"]
}

test "letters typed in a search aren't commands, and Esc decides nothing" {
  expect screen_after("/qud\r").contains("No subject matches.")
  expect screen_after("/qud\r\x1b") == screen_after("")
}

test "a tenth meaning is reached by the search" {
  subjects = List.filled_by(10, at => "Set ({at + 1})").join("\n")
  var desk =
    Desk(Review.new(outline.parse("limit: 1\n{subjects}"), shoots_of("A,1,,set"), Decisions.new()))
  expect desk.screen.contains("and 1 more")
  desk.press("/{down.repeat(9)}\r")
  expect desk.exported() == ["Set (10)"]
}

test "a search for an addition doesn't offer the queue's meanings, and Esc adds nothing" {
  var desk = example()
  desk.press(each("s", "\t") + "a\r")
  expect desk.shows("Add which subject to") and desk.state.search?.found == List<SubjectId>()
  desk.press("trout\x1b")
  expect desk.state.search is none and desk.state.work.revision == 0
}
