// Turns a picture's subjects into its ordered keywords. `tagged` is the subjects that its tags
// stand for, and `removed` is those that the editor has struck from it.
import ./vocabulary { SubjectId, Vocabulary }

// The keywords that are exported, and those that the agency's limit leaves no room for.
pub data Selection { kept: List<SubjectId>, cut: List<SubjectId> }

pub fn select(tree: Vocabulary, tagged: [SubjectId], removed: [SubjectId]) -> Selection {
  ordered = specific_first(tree, supported(tree, tagged, removed))
  room = min(ordered.size, tree.limit)
  Selection { kept: ordered[..room], cut: ordered[room..] }
}

// Returns each subject that is tagged or is above a tagged one, leaving out what was removed and
// what only that supported.
fn supported(tree: Vocabulary, tagged: [SubjectId], removed: [SubjectId]) -> List<SubjectId> {
  remaining = tagged.filter(id => not removed.has(id))
  above = broader_than_any(tree, remaining)

  // The order comes from all of the tags, so that a removal doesn't reshuffle what's left.
  var candidates = Set.of(tagged)
  candidates.add_all(broader_than_any(tree, tagged))
  candidates.keys().filter(id => not removed.has(id) and (remaining.has(id) or above.has(id)))
}

// Puts the subjects that have nothing narrower beside them first, and then the deeper ones. A tie
// keeps the photographer's order.
fn specific_first(tree: Vocabulary, subjects: [SubjectId]) -> List<SubjectId> {
  general = broader_than_any(tree, subjects)
  subjects.sorted_by(id => (general.has(id), -tree.broader(id).size))
}

fn broader_than_any(tree: Vocabulary, subjects: [SubjectId]) -> Set<SubjectId> {
  var found = Set<SubjectId>()
  for id in subjects { found.extend(tree.broader(id)) }
  found
}
