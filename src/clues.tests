import ./caption { Caption }
import ./fixtures { decide, example_tree, shoots_of }
import ./outline

fn for_cranes(tree: Vocabulary, clues: Clues) -> List<Evidence> {
  rivals = tree.meanings("crane")
  rivals.map(meaning => weigh(tree, clues, meaning, rivals))
}

// Returns the scores of the bird, the machine and the origami.
fn tag_scores(rows: Str, decided: Decisions = Decisions.new()) -> List<Int> {
  tree = example_tree()
  for_cranes(tree, from_tags(tree, shoots_of(rows)[0], decided, "crane")).map(each => each.score)
}

test "a closer tag pulls harder, once for each picture of the shoot that has it" {
  expect tag_scores("A,1,,crane; heron") == [6, 0, 0]
  expect tag_scores("A,1,,crane; marsh; digger") == [2, 6, 0]
  expect tag_scores("A,1,,crane; marsh\nA,2,,marsh\nB,1,,digger") == [4, 0, 0]
  expect tag_scores("A,1,,crane; dawn; moody") == [0, 0, 0]
}

test "an open tag counts for half, until it's decided" {
  rows = "A,1,,crane; kite"
  expect tag_scores(rows) == [3, 0, 1]

  (change, scores) = each(
    (decisions.Change.choose("kite", :meaning("Kite (toy)")), [0, 0, 2]),
    (decisions.Change.choose("kite", :discarded), [0, 0, 0]),
    (decisions.Change.remove("Kite (bird)"), [0, 0, 2]),
    (decisions.Change.choose("crane", :meaning("Crane (machine)")), [3, 0, 1]),
  )

  var decided = Decisions.new()
  decide(edit decided, shoots_of(rows)[0], [0], change)
  expect tag_scores(rows, decided) == scores
}

test "the strongest words are named first" {
  tree = example_tree()
  expect for_cranes(tree, Caption(tree, "Marsh, dawn, heron").scoring)[0].words
    == ["heron", "marsh"]
}

test "a root that every subject shares is no clue" {
  tree = outline.parse("limit: 9\nAll\n Crane (a)\n Deep\n  Crane (b)\n Dawn")
  expect for_cranes(tree, Caption(tree, "dawn").scoring) == [Evidence {}, Evidence {}]
}
