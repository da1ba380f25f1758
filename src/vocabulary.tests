// Which subjects a tag stands for. Names with parentheses are in parentheses.tests.
import ./fixtures { rows_with, subject }
import ./harness { desk_of, desk_over }
import ./outline

test "a word stands for the subjects of its singular and plural too, in the vocabulary's order" {
  tree = outline.parse("limit: 9\nGlass\nGlasses\nBoxes\nBras\nBrass")
  expect tree.possible_meanings(each("glass", "glasses"))
    == [subject(tree, "Glass"), subject(tree, "Glasses")]
  expect tree.possible_meanings("box") == [subject(tree, "Boxes")]
  for word in ["bras", "brass"] { expect tree.possible_meanings(word) == [subject(tree, word)] }
}

test "a plural is offered, but is left for the editor to accept" {
  var desk = desk_of("A,1,,herons")
  expect desk.screen.contains("Did they mean:") and desk.screen.contains("1 Heron ◂ Enter")
  expect desk.exported() == [""]
}

const plural_cranes = """
  Animals
    Birds
      Cranes (birds) = sandhill crane
      Herons = heron
  Machinery
    Crane (machine) = tower crane
  """

test "a tag is asked about when its singular and its plural are different subjects" {
  tag = each("crane", "cranes")
  captions: List<Text> = ["A sandhill crane", "A crane", "Two tower cranes"]
  var desk = desk_over(plural_cranes, rows_with("{tag}, heron", captions))
  herons = "Herons; Birds; Animals"
  expect desk.exported() == [herons, herons, herons]

  expect desk.screen.contains("1 of 1 tag open")
    and desk.screen.contains("1 Cranes (birds) ◂ Enter")
  expect desk.screen.contains("! 1 picture set apart: Crane (machine)?")

  desk.press("\r")
  expect desk.exported() == ["Cranes (birds); {herons}", "Cranes (birds); {herons}", herons]
}

test "a currency sign, and a # that ends a word, belong to the word" {
  rows = "A,1,,€100 bill; C#; #c"
  var desk = desk_over("Money\n $100 bill\nCode\n C", rows)
  expect desk.exported() == ["C; Code"]
  expect desk.state.work.entries.map(entry => entry.tag.text) == ["€100 bill", "C#"]
  for at in 0..2 { expect desk.state.work.ask(at).meanings.is_empty() }

  desk = desk_over("Money\n $100 bill\n €100 bill\nCode\n C\n C#", rows)
  expect desk.state.work.entries.is_empty() and desk.exported() == ["€100 bill; C#; C; Money; Code"]
}
