import ./fixtures { example_tree, names, subject }

fn kept(tagged: [Str], removed: [Str] = [], limit: Int = 20) -> Text {
  tree = example_tree(limit)
  selection =
    select(tree, tagged.map(name => subject(tree, name)), removed.map(name => subject(tree, name)))
  names(tree, selection.kept)
}

test "broader subjects are added once each, after the specific ones" {
  expect kept(["Sunrise", "Heron", "Crane (bird)", "Heron"])
    == "Heron; Crane (bird); Sunrise; Birds; Animals; Time of day; Nature"
  expect kept([]) == ""
}

test "the limit cuts general terms first, even those that the photographer gave" {
  expect kept(["Nature", "Birds", "Sunrise", "Heron"], limit: 3) == "Heron; Sunrise; Birds"
  expect kept(["Sunrise", "Trout", "Heron"], limit: 1) == "Trout"
}

test "a removal takes only the broader subjects that nothing else supports" {
  expect kept(["Heron", "Reeds"], ["Heron"]) == "Reeds; Wetland; Landscape; Nature"
  expect kept(["Heron", "Nest"], ["Heron"]) == "Nest; Birds; Animals; Nature"
  expect kept(["Heron", "Animals"], ["Heron"]) == "Animals; Nature"
  expect kept(["Heron"], ["Heron"]) == ""
}

test "broader subjects follow the photographer's order, and a removal doesn't reshuffle them" {
  tagged = ["Heron", "Reeds", "Nest"]
  expect kept(tagged) == "Heron; Reeds; Nest; Birds; Wetland; Animals; Landscape; Nature"
  expect kept(tagged, ["Heron"]) == "Reeds; Nest; Birds; Wetland; Animals; Landscape; Nature"
}

test "a broader subject can be removed by itself" {
  expect kept(["Heron"], ["Birds"]) == "Heron; Animals; Nature"
}

// Each number in `parents` adds a subject, below an earlier one or at the top.
fn random_tree(parents: [u8], limit: Int) -> Vocabulary {
  var tree = Vocabulary.new(vocabulary.Limit(limit))
  _ = tree.add("first", none, [])
  for number, parent in parents.first_items(15) {
    at = Int(parent) % (tree.subjects.size + 1)
    above: SubjectId? = if at < tree.subjects.size { SubjectId.at(tree.subjects, at) } else { none }
    _ = tree.add("subject {number}", above, [])
  }

  tree
}

fn pick(tree: Vocabulary, numbers: [u8]) -> List<SubjectId> {
  numbers.map(number => SubjectId.at(tree.subjects, Int(number) % tree.subjects.size))
}

// A random tree has at most 16 subjects, so a longer list would only repeat them.
type Picks = List<u8> where it.size <= 40

test "a removal never pushes another keyword over the limit" (
  parents: List<u8>,
  tags: Picks,
  removals: Picks,
  limit: u8,
) {
  tree = random_tree(parents, 1 + Int(limit) % 8)
  tagged = pick(tree, tags)
  removed = pick(tree, removals)
  for count in 0..removed.size {
    before = select(tree, tagged, removed[..count])
    after = select(tree, tagged, removed[..count + 1])
    for id in before.kept {
      expect after.kept.has(id) or id == removed[count] or tree.broader(removed[count]).has(id)
      expect not after.cut.has(id)
    }
  }
}
