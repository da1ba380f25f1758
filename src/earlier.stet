// What the editor has already answered for a tag. Nothing here changes the review.
import ./batch { ShootId }
import ./decisions { Decisions, Edits }
import ./vocabulary { SubjectId, Vocabulary }

pub type Answer = subject(SubjectId) | discarded

pub table Source | words: Str {
  this_shoot     | "this shoot"
  other_shoots   | "other shoots"
}

// `count` is how many pictures of the source have the answer.
pub data Earlier { answer: Answer, count: Int, source: Source }

// Other shoots are heard only if this one has no answer at all, so they never break its tie.
pub fn find(tree: Vocabulary, decided: Decisions, shoot: ShootId, key: Str) -> Earlier? {
  var here = Map<Answer, Int>(), elsewhere = Map<Answer, Int>()
  for id, edits in decided.by_picture {
    answer = answer_for(tree, edits, key) else continue
    if id.shoot == shoot { here.increment(answer) } else { elsewhere.increment(answer) }
  }

  if here.is_empty() { winner(elsewhere, :other_shoots) } else { winner(here, :this_shoot) }
}

// A tag that's taken without asking has no choice on record, and so it has no answer.
fn answer_for(tree: Vocabulary, edits: Edits, key: Str) -> Answer? {
  match try edits.choices.get(key) {
    :meaning(name) => :subject(try tree.find(name))
    :discarded => :discarded
  }
}

fn winner(counts: Map<Answer, Int>, source: Source) -> Earlier? {
  entries = counts.entry_list()
  most = try entries.max_by(entry => entry.value)
  if counts.any((answer, count) => answer != most.key and count == most.value) { return none }
  Earlier { answer: most.key, count: most.value, source }
}
