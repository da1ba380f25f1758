import ./fixtures { decide, example_tree, names, shoots_of, subject }

fn first_question(rows: Str, decided: Decisions = Decisions.new()) -> Question {
  tree = example_tree()
  shoots = shoots_of(rows)
  ask(tree, shoots[0], decided, queue.build(tree, shoots, decided)[0])
}

fn ranking(question: Question) -> Text {
  names(example_tree(), question.meanings.map(each => each.subject))
}

fn id(name: Str) -> SubjectId { subject(example_tree(), name) }

fn groups(question: Question) -> List<(Standing, List<Size>)> {
  question.groups.map(group => (group.standing, group.members.map(member => member.picture)))
}

const marsh = """
  A,0,A tower crane behind the marsh,crane
  A,1,Wading in the reeds,crane; heron
  A,2,Mist,crane; marsh
  A,3,Folded paper,crane
  A,4,By the scaffolding,crane
  A,5,No such tag,heron
  """

test "the queue has each unsettled tag once for each shoot, the ambiguous ones first" {
  shoots = shoots_of("A,1,,moody; herons; dawn; crane\nB,1,,crane\nA,2,,CRANE")
  entries = queue.build(example_tree(), shoots, Decisions.new())
  expect entries.map(entry => "{entry.shoot} {entry.tag.text} {entry.pictures}")
    == ["0 crane [0, 1]", "0 herons [0]", "0 moody [0]", "1 crane [0]"]
}

test "a decided tag stays in the queue, though it now has only one meaning" {
  var decided = Decisions.new()
  decide(edit decided, shoots_of("A,1,,heron")[0], [0], :choose("heron", :meaning("Gone")))
  expect groups(first_question("A,1,,heron", decided)) == [(:together, [0])]
}

test "the tags rank the meanings, and captions that disagree are set apart" {
  question = first_question(marsh)
  expect ranking(question) == "Crane (bird); Crane (machine); Crane (origami)"
  expect groups(question) == [
    (:together, [1, 2]),
    (:apart(id("Crane (machine)")), [0, 4]),
    (:apart(id("Crane (origami)")), [3]),
  ]
  expect question.groups.map(group => question.suggestion(group.standing))
    == [id("Crane (bird)"), id("Crane (machine)"), id("Crane (origami)")]
}

test "captions break a tie, and nothing is suggested if the tie remains" {
  expect first_question("A,0,Folded paper,crane").suggestion(:together) == id("Crane (origami)")
  expect first_question("A,0,Mist,crane; dawn").suggestion(:together) is none
  expect first_question("A,0,Mist,moody").suggestion(:together) is none
}

test "of named meanings that are equally close, a caption goes under the one that's ranked first" {
  (tag, meaning) = each(("digger", "Crane (machine)"), ("toys", "Crane (origami)"))
  rows = "A,0,A gantry and a paper crane,crane; heron; nest; {tag}"
  expect groups(first_question(rows)) == [(:apart(id(meaning)), [0])]
}

test "a phrase that names some other subject isn't a name for the tag" {
  question = first_question("A,0,A heron,crane; heron\nA,1,A heron and a gantry,crane")
  expect groups(question) == [(:together, [0]), (:apart(id("Crane (machine)")), [1])]
}

test "a caption names a meaning of a plural tag, unless that tag has only one" {
  expect groups(first_question("A,0,A gantry among herons and nests,cranes; heron"))
    == [(:apart(id("Crane (machine)")), [0])]

  members = first_question("A,0,A grey heron,herons\nA,1,Mist,herons").groups[0].members
  expect reach(members, id("Birds")) == members
}

test "settled pictures are grouped by their choice, after the open ones" {
  var decided = Decisions.new()
  decide(edit decided, shoots_of(marsh)[0], [0], :choose("crane", :discarded))
  decide(edit decided, shoots_of(marsh)[0], [1, 3, 4], :choose("crane", :meaning("Toys")))
  expect groups(first_question(marsh, decided))
    == [(:together, [2]), (:chosen(id("Toys")), [1, 3, 4]), (:discarded, [0])]
}

test "a choice against the ranking holds back the captions that agreed with it" {
  members = first_question(marsh).groups[0].members
  expect reach(members, id("Crane (bird)")).map(member => member.picture) == [1, 2]
  expect reach(members, id("Crane (machine)")).map(member => member.picture) == [2]
  expect reach(members[..1], id("Crane (machine)")).map(member => member.picture) == [1]
}
