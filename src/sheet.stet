// One picture's keywords as the editor sees them, with the reason for each.
import ./batch { Picture }
import ./decisions { Edits }
import ./tagging
import ./vocabulary { SubjectId, Vocabulary }

pub type Status = kept | cut | removed

// `narrower` is the tagged or added subjects below this one that support it.
pub data Line {
  subject: SubjectId,
  status: Status,
  is_tagged: Bool,
  is_added: Bool,
  narrower: List<SubjectId>,
}

// Lists the exported keywords in their order, then those over the limit, then the removed ones.
pub fn statuses(tree: Vocabulary, picture: Picture, edits: Edits) -> List<(SubjectId, Status)> {
  selection = tagging.selection(tree, picture, edits)
  var listed = selection.kept.map(id => (id, Status.kept))
  listed += selection.cut.map(id => (id, Status.cut))
  listed += tagging.removed_subjects(tree, edits).map(id => (id, Status.removed))
  listed
}

pub fn lines(tree: Vocabulary, picture: Picture, edits: Edits) -> List<Line> {
  removed = tagging.removed_subjects(tree, edits)
  tagged =
    Set.of(tagging.tagged_subjects(tree, picture, edits)).keys().filter(id => not removed.has(id))
  settled = tagging.settled_subjects(tree, picture, edits)
  added = tagging.added_subjects(tree, edits)
  statuses(tree, picture, edits).map(((subject, status)) => Line {
    subject,
    status,
    is_tagged: settled.has(subject),
    is_added: added.has(subject),
    narrower: tagged.filter(id => tree.broader(id).has(subject)),
  })
}
