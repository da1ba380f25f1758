import ./fixtures { files_of }

const marsh = ShootId { name: "Marsh" }
const docks = ShootId { name: "Docks" }

test "a choice reaches only the pictures that it's made for" {
  var decisions = Decisions.new()
  _ = decisions.apply(marsh, files_of(["1.jpg"]), :choose("crane", :meaning("Crane (bird)")))
  expect decisions.edits(marsh, "1.jpg").choices.get("crane") == Choice.meaning("Crane (bird)")
  expect decisions.edits(marsh, "2.jpg") == Edits {}
  expect decisions.edits(docks, "1.jpg") == Edits {}
}

test "reopening and restoring take back just one decision" {
  var decisions = Decisions.new()
  changes: List<Change> = [
    :choose("crane", :discarded),
    :choose("bank", :discarded),
    :remove("Birds"),
    :remove("Nature"),
    :reopen("crane"),
    :restore("BIRDS"),
  ]

  for change in changes { _ = decisions.apply(marsh, files_of(["1.jpg"]), change) }
  edits = decisions.edits(marsh, "1.jpg")
  expect edits.choices.keys() == ["bank"] and edits.removed == ["Nature"]
}

type File = first | second

test "undo puts back what each picture had" (steps: List<(Bool, List<File>, Change)>) {
  var decisions = Decisions.new(), history = List<(Decisions, Undo)>()
  for (is_marsh, files, change) in steps {
    before = decisions
    step = decisions.apply(
      if is_marsh { marsh } else { docks },
      files_of(files.map(file => "{file}")),
      change,
    )
    history.push((before, step))
  }

  for (before, step) in reverse history {
    decisions.undo(step)
    for shoot in [marsh, docks] {
      for file in File.all {
        expect decisions.edits(shoot, file.name) == before.edits(shoot, file.name)
      }
    }
  }
}

test "decisions read back as they were saved" (steps: List<(ShootId, Map<Text, Text>, Change)>) {
  var decisions = Decisions.new()
  for (shoot, files, change) in steps { _ = decisions.apply(shoot, files, change) }
  expect json.decode_saved<Decisions>(json.encode(decisions)) == decisions
}

test "a choice under a tag's current key is kept, ahead of one under an older key" (tag: Text) {
  var decisions = Decisions.new()
  _ = decisions.apply(marsh, files_of(["1.jpg"]), :choose(phrase.key(tag), :meaning("Heron")))
  current = decisions
  if not phrase.words(tag).is_empty() {
    _ = decisions.apply(
      marsh,
      files_of(["1.jpg"]),
      :choose("\u{200e}{phrase.key(tag)}", :discarded),
    )
  }

  decisions.update_keys()
  expect decisions == current
}
