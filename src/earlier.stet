// What the editor has already answered for a tag, and which pictures may get that answer again.
// Nothing here changes the review.
import unicode
import ./batch { Shoot, ShootId }
import ./caption { Caption }
import ./decisions { Decisions, Edits, PictureId }
import ./queue { Entry }
import ./tagging
import ./vocabulary { SubjectId, Vocabulary }

pub type Answer = subject(SubjectId) | discarded

pub table Source | words: Str {
  this_shoot     | "this shoot"
  other_shoots   | "other shoots"
}

// `count` is how many pictures of the source have the answer.
pub data Earlier { answer: Answer, count: Int, source: Source }

// `pictures` are positions in the shoot. `held` counts the open ones that stay out.
pub data Reach { pictures: List<Size>, held: Int }

// Whether the editor gave a picture's tag this answer. A subject that has left is no answer.
spec fn has_answer(tree: Vocabulary, edits: Edits, key: Str, answer: Answer) -> Bool {
  match answer {
    :subject(id) => edits.choices.get(key) is some(:meaning(name))
      and Int(id) < tree.subjects.size
      and unicode.name_key(tree.subjects[id].name) == unicode.name_key(name)
    :discarded => edits.choices.get(key) is some(:discarded)
  }
}

// How many pictures of this shoot, or of the others, have an answer on record.
spec fn votes(
  tree: Vocabulary,
  decided: Decisions,
  shoot: ShootId,
  key: Str,
  source: Source,
  answer: Answer,
) -> Int {
  decided.by_picture.entry_list().count(record => {
    (record.key.shoot == shoot) == (source is :this_shoot)
      and has_answer(tree, record.value, key, answer)
  })
}

// The count is right, every other answer has fewer, and other shoots count only if this has none.
spec fn Earlier.wins(self, tree: Vocabulary, decided: Decisions, shoot: ShootId, key: Str) -> Bool {
  @count > 0
    and @count == votes(tree, decided, shoot, key, @source, @answer)
    and every other: Answer {
      (other == @answer or votes(tree, decided, shoot, key, @source, other) < @count)
        and (@source is :this_shoot or votes(tree, decided, shoot, key, :this_shoot, other) == 0)
    }
}

// Other shoots are heard only if this one has no answer at all, so they never break its tie.
pub fn find(tree: Vocabulary, decided: Decisions, shoot: ShootId, key: Str) -> Earlier? {
  claim if result is some(found) { found.wins(tree, decided, shoot, key) }
  claim every found: Earlier {
    result is not none or not found.wins(tree, decided, shoot, key)
  }

  claim if result?.answer is some(:subject(id)) { Int(id) < tree.subjects.size }

  here = count_answers(tree, decided, shoot, key, :this_shoot)
  if not here.is_empty() { return winner(here, :this_shoot) }
  winner(count_answers(tree, decided, shoot, key, :other_shoots), :other_shoots)
}

fn count_answers(
  tree: Vocabulary,
  decided: Decisions,
  shoot: ShootId,
  key: Str,
  source: Source,
) -> Map<Answer, Int> {
  claim every answer: Answer {
    (result.get(answer) else 0) == votes(tree, decided, shoot, key, source, answer)
  }

  claim every answer, count in result {
    count > 0 and if answer is :subject(id) { Int(id) < tree.subjects.size } else { true }
  }

  var counts = Map<Answer, Int>()
  for id, edits in decided.by_picture {
    if (id.shoot == shoot) != (source is :this_shoot) { continue }
    if answer_for(tree, edits, key) is some(answer) { counts.increment(answer) }
  }

  counts
}

// A tag that's taken without asking has no choice on record, and so it has no answer.
fn answer_for(tree: Vocabulary, edits: Edits, key: Str) -> Answer? {
  claim every answer: Answer { (result == answer) == has_answer(tree, edits, key, answer) }

  match try edits.choices.get(key) {
    :meaning(name) => :subject(try tree.find(name))
    :discarded => :discarded
  }
}

fn winner(counts: Map<Answer, Int>, source: Source) -> Earlier? {
  entries = counts.entry_list()
  most = try entries.max_by(entry => entry.value)
  if counts.any((answer, count) => answer != most.key and count == most.value) { return none }
  Earlier { answer: most.key, count: most.value, source }
}

// A picture is due the answer if its tag is open, and its caption doesn't speak against that
// subject.
pub spec fn is_due(
  tree: Vocabulary,
  shoot: Shoot,
  decided: Decisions,
  entry: Entry,
  answer: Answer,
  at: Size,
) -> Bool {
  picture = shoot.pictures.get(at) else return false
  edits = decided.about(PictureId { shoot: shoot.id, file: picture.file })
  entry.pictures.has(at) and tagging.reading(tree, edits, entry.tag.key) is :open and match answer {
    :subject(subject) => Caption(tree, picture.caption).agrees(tree, entry.tag.key, subject)
    :discarded => true
  }
}

// Unlike a choice, this holds back the captions that disagree even if that's all of them. The
// editor hasn't selected those pictures, so she isn't overruling them.
pub fn reach(
  tree: Vocabulary,
  shoot: Shoot,
  decided: Decisions,
  entry: Entry,
  answer: Answer,
) -> Reach {
  claim every at in 0..shoot.pictures.size {
    result.pictures.has(at) == is_due(tree, shoot, decided, entry, answer, at)
  }

  key = entry.tag.key
  open = entry.pictures.filter(at => {
    tagging.reading(tree, decided.edits(shoot.id, shoot.pictures[at].file), key) is :open
  })

  pictures = open.filter(at => {
    :subject(subject) = answer else return true
    Caption(tree, shoot.pictures[at].caption).verdict(tree, key).agrees(subject)
  })

  Reach { pictures, held: open.size - pictures.size }
}
