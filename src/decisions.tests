import ./batch { Picture }
import ./fixtures { decide, shoots_of }

// Two shoots whose pictures have the same files.
fn twins() -> (Shoot, Shoot) {
  shoots = shoots_of("Marsh,1.jpg,Mist,\nMarsh,2.jpg,Dawn,\nDocks,1.jpg,Mist,\nDocks,2.jpg,Dusk,")
  (shoots[0], shoots[1])
}

test "a choice reaches only the pictures that it's made for" {
  var decided = Decisions.new()
  (marsh, docks) = twins()
  decide(edit decided, marsh, [0], :choose("crane", :meaning("Crane (bird)")))
  expect decided.edits(marsh.id, "1.jpg").choices.get("crane") == Choice.meaning("Crane (bird)")
  expect decided.edits(marsh.id, "2.jpg") == Edits {}
  expect decided.edits(docks.id, "1.jpg") == Edits {}
}

test "reopening and restoring take back just one decision" {
  var decided = Decisions.new()
  (marsh, _) = twins()
  changes: List<Change> = [
    :choose("crane", :discarded),
    :choose("bank", :discarded),
    :remove("Birds"),
    :remove("Nature"),
    :reopen("crane"),
    :restore("BIRDS"),
  ]

  for change in changes { decide(edit decided, marsh, [0], change) }
  edits = decided.edits(marsh.id, "1.jpg")
  expect edits.choices.keys() == ["bank"] and edits.removed == ["Nature"]
}

type Position = Size where it <= 1

test "undo puts back what each picture had" (steps: List<(Bool, List<Position>, Change)>) {
  var decided = Decisions.new(), history = List<(Decisions, Undo)>()
  (marsh, docks) = twins()
  for (is_marsh, positions, change) in steps {
    before = decided
    shoot = if is_marsh { marsh } else { docks }
    history.push((before, decide(edit decided, shoot, positions.map(at => Size(at)), change)))
  }

  for (before, step) in reverse history {
    decided.undo(step)
    for shoot in [marsh, docks] {
      for picture in shoot.pictures {
        expect decided.edits(shoot.id, picture.file) == before.edits(shoot.id, picture.file)
      }
    }
  }
}

// Each step has some files of a shoot, with their captions.
test "decisions read back as they were saved" (steps: List<(ShootId, Map<Text, Text>, Change)>) {
  var decided = Decisions.new()
  for (id, captions, change) in steps {
    for file, caption in captions {
      decide(
        edit decided,
        Shoot { id, pictures: [Picture { file, caption, tags: [] }] },
        [0],
        change,
      )
    }
  }

  expect json.decode_saved<Decisions>(json.encode(decided)) == decided
}
