// What the editor has already answered for a tag, and which pictures may get that answer again.
// Nothing here changes the review.
import ./batch { Shoot, ShootId }
import ./decisions { Decisions, Edits }
import ./question
import ./queue { Entry }
import ./tagging
import ./vocabulary { SubjectId, Vocabulary }

pub type Answer = subject(SubjectId) | discarded

pub table Source | words: Str {
  this_shoot     | "this shoot"
  other_shoots   | "other shoots"
}

// `count` is how many pictures of the source have the answer.
pub data Earlier { answer: Answer, count: Int, source: Source }

// `pictures` are positions in the shoot. `held` counts the open ones that stay out.
pub data Reach { pictures: List<Size>, held: Int }

// Other shoots are heard only if this one has no answer at all, so they never break its tie.
pub fn find(tree: Vocabulary, decided: Decisions, shoot: ShootId, key: Str) -> Earlier? {
  var here = Map<Answer, Int>(), elsewhere = Map<Answer, Int>()
  for id, edits in decided.by_picture {
    answer = answer_for(tree, edits, key) else continue
    if id.shoot == shoot { here.increment(answer) } else { elsewhere.increment(answer) }
  }

  if here.is_empty() { winner(elsewhere, :other_shoots) } else { winner(here, :this_shoot) }
}

// A tag that's taken without asking has no choice on record, and so it has no answer.
fn answer_for(tree: Vocabulary, edits: Edits, key: Str) -> Answer? {
  match try edits.choices.get(key) {
    :meaning(name) => :subject(try tree.find(name))
    :discarded => :discarded
  }
}

fn winner(counts: Map<Answer, Int>, source: Source) -> Earlier? {
  entries = counts.entry_list()
  most = try entries.max_by(entry => entry.value)
  if counts.any((answer, count) => answer != most.key and count == most.value) { return none }
  Earlier { answer: most.key, count: most.value, source }
}

// Unlike a choice, this holds back the captions that disagree even if that's all of them. The
// editor hasn't selected those pictures, so she isn't overruling them.
pub fn reach(
  tree: Vocabulary,
  shoot: Shoot,
  decided: Decisions,
  entry: Entry,
  answer: Answer,
) -> Reach {
  key = entry.tag.key
  open = entry.pictures.filter(at => {
    tagging.reading(tree, decided.edits(shoot.id, shoot.pictures[at].file), key) is :open
  })

  pictures = open.filter(at => {
    not (answer is :subject(subject) and question.caption_disagrees(tree, shoot, at, key, subject))
  })

  Reach { pictures, held: open.size - pictures.size }
}
