import random
import ./fixtures { draw_gap, meaning_names, with_invisibles }
import ./model { Model }

fn broader_names(tree: Vocabulary, name: Str) -> List<Str> {
  tree.broader(tree.find(name) else panic("no such subject")).map(id => tree.name(id))
}

const cranes = """
  # The house vocabulary
  limit: 3

  Animals
    Birds = bird, fowl; Bird
      Crane (bird)
    Fish
  Machines
      Crane (machine) = tower crane
  """

test "indentation makes the tree" {
  tree = parse(each(cranes, cranes.replace("  ", "\t"), "\u{feff}" + cranes.replace("\n", "\r\n")))
  expect tree.limit == 3 and tree.subjects.size == 6
  expect broader_names(tree, "Crane (bird)") == ["Animals", "Birds"]
  expect broader_names(tree, "Fish") == ["Animals"]
  expect broader_names(tree, "Machines").is_empty()
  expect broader_names(tree, "Crane (machine)") == ["Machines"]
}

test "no-break spaces indent too, as in an outline that was pasted from a web page" {
  tree = parse(cranes.replace("  ", "\u{a0}\u{a0}"))
  expect broader_names(tree, "Crane (bird)") == ["Animals", "Birds"]
}

test "a subject that's indented with a no-break space isn't put beside its parent" {
  tree = parse("limit: 3\nAnimals\n  Birds\n  \u{a0} Heron")
  expect broader_names(tree, "Heron") == ["Animals", "Birds"]
}

fn expect_same_tree(tree: Vocabulary, plain: Model) {
  expect tree.limit == plain.limit and tree.subjects.size == plain.subjects.size
  for at, subject in plain.subjects {
    expect broader_names(tree, model.name(at)).last().map(name => Text(name))
      == subject.parent.map(parent => model.name(parent))
    for synonym in subject.synonyms { expect meaning_names(tree, synonym).has(model.name(at)) }
  }
}

test "any outline is read as the tree that it shows, whatever its spaces are" (seed: u64) {
  var rng = random.new(seed)
  plain = Model.draw(edit rng)
  text = plain.vocabulary_text() + " \n  # A comment\n"
  expect_same_tree(parse(text.replace(" ", draw_gap(edit rng))), plain)
}

test "a subject answers to its name, its name without the qualifier, and its synonyms" {
  tree = parse(cranes)
  expect meaning_names(tree, "CRANE") == ["Crane (bird)", "Crane (machine)"]
  expect meaning_names(tree, "crane (bird)") == ["Crane (bird)"]
  expect meaning_names(tree, "Tower-Crane") == ["Crane (machine)"]
  expect meaning_names(tree, "bird") == ["Birds"]
  expect meaning_names(tree, "tower").is_empty()
}

test "a mark that doesn't show after its qualifier doesn't hide one of a tag's meanings" {
  tree = parse(cranes.replace("(bird)", "(bird)\u{200e}"))
  expect tree.meanings("crane").size == 2
}

test "a name answers without its qualifier, whatever is in it that doesn't show" (seed: u64) {
  var rng = random.new(seed)
  expect parse(with_invisibles(cranes + " \n", edit rng)).meanings("crane").size == 2
}

test "the limit has to come first, and be at least 1" {
  text = each("", "Animals", "limit: 0\nA", "limit: many\nA", "limit: 99999999999999999999\nA")
  expect parse(text) fails Error { line: 1, problem: :no_limit }
}

test "a mistake is reported with its line" {
  expect parse("limit: 3") fails Error { line: 2, problem: :no_subjects }
  expect parse("limit: 3\nA\n    B\n  C") fails Error { line: 4, problem: :bad_indent }
  expect parse("limit: 3\nA\n  B\n\tC") fails Error { line: 4, problem: :bad_indent }
  expect parse("limit: 3\n\n= fowl") fails Error { line: 3, problem: :no_name }
  expect parse("limit: 3\nParis, Texas") fails Error { line: 2, problem: :separator_in_name }
  expect parse("limit: 3\nSea  Bass\n  sea bass") fails Error { line: 3, problem: :name_taken }
}

test "any text is either read or refused" (text: Text) {
  _ = parse("limit: 3\n{text}") catch _ { return }
}

test "any two outlines are refused when they're joined, however the second begins" (seed: u64) {
  var rng = random.new(seed)
  first = Model.draw(edit rng).vocabulary_text()
  margin = if rng.chance(0.3) { draw_gap(edit rng) } else { "" }
  second = with_invisibles(first.replace("Subject", "Other"), edit rng)
  expect parse(first + margin + second) fails Error { line, .. } and line == first.lines().size + 1
}

test "a subject may have the word limit in it" {
  expect parse("limit: 3\nlimit\nSpeed limit: 30\nSign = limit: 50\n# limit: 2").subjects.size == 3
}
