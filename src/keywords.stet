// Turns a picture's subjects into its ordered keywords. `tagged` is the subjects that its tags and
// additions stand for, and `removed` is those that the editor has struck from it.
import ./vocabulary { SubjectId, Vocabulary, depth, is_above }

// The keywords that are exported, and those that the agency's limit leaves no room for.
pub data Selection { kept: List<SubjectId>, cut: List<SubjectId> }

// A picture should have a subject if that hasn't been removed, and a tagged subject that hasn't
// been removed either is that one or is below it.
pub spec fn is_due(
  tree: Vocabulary,
  tagged: [SubjectId],
  removed: [SubjectId],
  id: SubjectId,
) -> Bool {
  not removed.has(id) and any tag in tagged {
    not removed.has(tag) and (tag == id or is_above(tree, id, tag))
  }
}

spec fn is_general(tree: Vocabulary, subjects: [SubjectId], id: SubjectId) -> Bool {
  any other in subjects { is_above(tree, id, other) }
}

// Nothing comes ahead of a subject below it, and nothing general comes ahead of anything specific.
spec fn is_specific_first(tree: Vocabulary, ordered: [SubjectId]) -> Bool {
  every later in 0..ordered.size {
    every ahead in 0..later {
      not is_above(tree, ordered[ahead], ordered[later])
        and (is_general(tree, ordered, ordered[later])
          or not is_general(tree, ordered, ordered[ahead]))
    }
  }
}

// Among the specific subjects, and among the general ones, a deeper one comes first.
spec fn is_deeper_first(tree: Vocabulary, ordered: [SubjectId]) -> Bool {
  every later in 0..ordered.size {
    every ahead in 0..later {
      is_general(tree, ordered, ordered[ahead]) != is_general(tree, ordered, ordered[later])
        or depth(tree, ordered[ahead]) >= depth(tree, ordered[later])
    }
  }
}

pub fn select(tree: Vocabulary, tagged: [SubjectId], removed: [SubjectId]) -> Selection {
  claim result.kept.size <= tree.limit
  claim result.cut.is_empty() or result.kept.size == tree.limit
  claim (result.kept + result.cut).all_distinct(id => id)
  claim every id: SubjectId {
    (result.kept + result.cut).has(id) == is_due(tree, tagged, removed, id)
  }

  claim is_specific_first(tree, result.kept + result.cut)
  claim is_deeper_first(tree, result.kept + result.cut)

  ordered = specific_first(tree, supported(tree, tagged, removed))
  room = min(ordered.size, tree.limit)
  Selection { kept: ordered[..room], cut: ordered[room..] }
}

// The harm that a removal must never do: take a keyword that isn't above the removed one, or one
// that another tag still stands for or is below.
pub proof fn removal_spares_the_rest(
  tree: Vocabulary,
  tagged: [SubjectId],
  removed: [SubjectId],
  struck: SubjectId,
  other: SubjectId,
) {
  require other != struck and is_due(tree, tagged, removed, other)

  claim is_due(tree, tagged, removed + [struck], other) or is_above(tree, other, struck)
  claim every tag in tagged {
    if tag != struck and not removed.has(tag) and (tag == other or is_above(tree, other, tag)) {
      is_due(tree, tagged, removed + [struck], other)
    }
  }
}

// Returns each subject that is tagged or is above a tagged one, leaving out what was removed and
// what only that supported.
fn supported(tree: Vocabulary, tagged: [SubjectId], removed: [SubjectId]) -> List<SubjectId> {
  claim result.all_distinct(id => id)
  claim every id: SubjectId { result.has(id) == is_due(tree, tagged, removed, id) }

  remaining = tagged.filter(id => not removed.has(id))
  above = broader_than_any(tree, remaining)

  // The order comes from all of the tags, so that a removal doesn't reshuffle what's left.
  var candidates = Set.of(tagged)
  candidates.add_all(broader_than_any(tree, tagged))
  prove every tag in tagged { removed.has(tag) or remaining.has(tag) }
  prove every id: SubjectId {
    if is_due(tree, tagged, removed, id) { remaining.has(id) or above.has(id) }
  }

  prove every id: SubjectId {
    if is_due(tree, tagged, removed, id) { candidates.has(id) }
  }

  candidates.keys().filter(id => not removed.has(id) and (remaining.has(id) or above.has(id)))
}

// Puts the subjects that have nothing narrower beside them first, and then the deeper ones. A tie
// keeps the photographer's order.
fn specific_first(tree: Vocabulary, subjects: [SubjectId]) -> List<SubjectId> {
  claim is_permutation(result, subjects)
  claim is_specific_first(tree, result)
  claim is_deeper_first(tree, result)

  general = broader_than_any(tree, subjects)
  subjects.sorted_by(id => (general.has(id), -tree.broader(id).size))
}

fn broader_than_any(tree: Vocabulary, subjects: [SubjectId]) -> Set<SubjectId> {
  claim every id: SubjectId { result.has(id) == is_general(tree, subjects, id) }

  var found = Set<SubjectId>()
  for id in subjects { found.extend(tree.broader(id)) }
  found
}
