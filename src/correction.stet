// What a correction does to each picture of a shoot. Nothing here changes the review.
import ./batch { Picture, Shoot }
import ./decisions { Decisions, Edits }
import ./tagging
import ./vocabulary { SubjectId, Vocabulary }

pub type Correction = remove(SubjectId) | restore(SubjectId)

// `changed` has the new record of each picture that changes, by its file. `cut_count` is on how
// many of those the limit now cuts a keyword that was going out.
pub data Plan { changed: Map<Text, Edits> = Map(), cut_count: Int = 0 }

type Outcome = unaffected | changed(Edits)

pub fn plan(tree: Vocabulary, shoot: Shoot, decided: Decisions, correction: Correction) -> Plan {
  var planned = Plan {}
  for picture in shoot.pictures {
    before = decided.edits(shoot.id, picture.file)
    match outcome(tree, picture, before, correction) {
      :unaffected => {}
      :changed(after) => {
        if cuts_a_keyword(tree, picture, before, after) { planned.cut_count += 1 }
        planned.changed[picture.file] = after
      }
    }
  }

  planned
}

fn cuts_a_keyword(tree: Vocabulary, picture: Picture, before: Edits, after: Edits) -> Bool {
  cut = tagging.selection(tree, picture, after).cut
  not cut.is_empty() and tagging.selection(tree, picture, before).kept.any(id => cut.has(id))
}

fn outcome(tree: Vocabulary, picture: Picture, edits: Edits, correction: Correction) -> Outcome {
  match correction {
    :remove(subject) => remove(tree, picture, edits, subject)
    :restore(subject) => restore(tree, edits, subject)
  }
}

fn remove(tree: Vocabulary, picture: Picture, edits: Edits, subject: SubjectId) -> Outcome {
  selection = tagging.selection(tree, picture, edits)
  if not (selection.kept + selection.cut).has(subject) { return :unaffected }
  var after = copy edits
  after.apply(:remove(tree.subjects[subject].name))
  :changed(after)
}

fn restore(tree: Vocabulary, edits: Edits, subject: SubjectId) -> Outcome {
  if not tagging.removed_subjects(tree, edits).has(subject) { return :unaffected }
  var after = copy edits
  after.apply(:restore(tree.subjects[subject].name))
  :changed(after)
}
