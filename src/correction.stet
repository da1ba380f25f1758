// What a correction does to each picture of a shoot. Nothing here changes the review.
import ./batch { Picture, Shoot }
import ./decisions { Decisions, Edits }
import ./question
import ./tagging
import ./vocabulary { SubjectId, Vocabulary }

pub type Correction = remove(SubjectId) | restore(SubjectId) | add(SubjectId)

// A correction of one picture, by its position in the shoot, overrules every reason to leave it
// out.
pub type Scope = whole_shoot | picture(Size)

// `changed` has the new record of each picture that changes, by its file. `cut_count` is on how
// many of those the limit now cuts a keyword that was going out.
pub data Plan { changed: Map<Text, Edits> = Map(), cut_count: Int = 0, left_out: List<Text> = [] }

type Outcome = unaffected | left_out | changed(Edits)

pub fn plan(
  tree: Vocabulary,
  shoot: Shoot,
  decided: Decisions,
  correction: Correction,
  scope: Scope,
) -> Plan {
  var planned = Plan {}
  for at, picture in shoot.pictures {
    if scope is :picture(only) and at != only { continue }
    before = decided.edits(shoot.id, picture.file)
    match outcome(tree, shoot, at, before, correction, scope is :picture(_)) {
      :unaffected => {}
      :left_out => planned.left_out.push(picture.file)
      :changed(after) => {
        if cuts_a_keyword(tree, picture, before, after) { planned.cut_count += 1 }
        planned.changed[picture.file] = after
      }
    }
  }

  planned
}

fn cuts_a_keyword(tree: Vocabulary, picture: Picture, before: Edits, after: Edits) -> Bool {
  cut = tagging.selection(tree, picture, after).cut
  not cut.is_empty() and tagging.selection(tree, picture, before).kept.any(id => cut.has(id))
}

fn outcome(
  tree: Vocabulary,
  shoot: Shoot,
  at: Size,
  edits: Edits,
  correction: Correction,
  is_overruling: Bool,
) -> Outcome {
  match correction {
    :remove(subject) => remove(tree, shoot.pictures[at], edits, subject)
    :restore(subject) => restore(tree, edits, subject)
    :add(subject) => add(tree, shoot, at, edits, subject, is_overruling)
  }
}

fn remove(tree: Vocabulary, picture: Picture, edits: Edits, subject: SubjectId) -> Outcome {
  selection = tagging.selection(tree, picture, edits)
  if not (selection.kept + selection.cut).has(subject) { return :unaffected }
  var after = copy edits
  after.apply(:remove(tree.subjects[subject].name))
  :changed(after)
}

fn restore(tree: Vocabulary, edits: Edits, subject: SubjectId) -> Outcome {
  if not tagging.removed_subjects(tree, edits).has(subject) { return :unaffected }
  var after = copy edits
  after.apply(:restore(tree.subjects[subject].name))
  :changed(after)
}

fn add(
  tree: Vocabulary,
  shoot: Shoot,
  at: Size,
  edits: Edits,
  subject: SubjectId,
  is_overruling: Bool,
) -> Outcome {
  picture = shoot.pictures[at]
  is_tagged = tagging.tagged_subjects(tree, picture, edits).has(subject)
  is_removed = tagging.removed_subjects(tree, edits).has(subject)
  if is_tagged and not is_removed { return :unaffected }
  if not is_overruling
      and (is_removed
        or picture.tags.any(tag => tag_objects(tree, shoot, at, edits, tag.key, subject))) {
    return :left_out
  }

  name = tree.subjects[subject].name
  var after = copy edits
  after.apply(:restore(name))
  if not is_tagged { after.added.push(name) }
  :changed(after)
}

// Whether an ambiguous tag could mean the subject, but the editor or the caption says that it
// doesn't.
fn tag_objects(
  tree: Vocabulary,
  shoot: Shoot,
  at: Size,
  edits: Edits,
  key: Str,
  subject: SubjectId,
) -> Bool {
  meanings = tree.possible_meanings(key)
  if meanings.size < 2 or not meanings.has(subject) { return false }
  match tagging.reading(tree, edits, key) {
    :discarded => true
    :subject(chosen) => chosen != subject
    :open => question.caption_disagrees(tree, shoot, at, key, subject)
  }
}
