// One tag of one shoot, as it's put to the editor: its meanings in order, and its pictures in
// groups.
import ./batch { Shoot }
import ./clues { Clue, Evidence }
import ./decisions { Decisions }
import ./queue { Entry }
import ./tagging
import ./vocabulary { SubjectId, Vocabulary }

// `captions` is the total score that a meaning gets from the captions.
pub data Meaning { subject: SubjectId, tags: Evidence, captions: Int }

// A picture, by its position in the shoot, and what its caption says for each meaning. `naming` has
// the caption's phrases that name one of them.
pub data Member { picture: Size, caption: Map<SubjectId, Evidence>, naming: List<Clue> }

pub type Standing =
  | together          // open, and the captions don't disagree with the first meaning
  | apart(SubjectId)  // open, and the captions point to this meaning instead
  | chosen(SubjectId)
  | discarded

pub data Group { standing: Standing, members: List<Member> }

// The likeliest meaning is first, and the open groups come before the settled ones.
pub data Question { meanings: List<Meaning>, groups: List<Group> }

pub fn ask(tree: Vocabulary, shoot: Shoot, decided: Decisions, entry: Entry) -> Question {
  claim every group in result.groups {
    every member in group.members {
      follows_names(tree, shoot, tree.possible_meanings(entry.tag.key), member)
    }
  }

  rivals = tree.possible_meanings(entry.tag.key)
  members = entry.pictures.map(picture => read_caption(tree, shoot, rivals, picture))
  neighbors = clues.from_tags(tree, shoot, decided, entry.tag.key)
  var meanings = rivals.map(subject => Meaning {
    subject,
    tags: clues.weigh(tree, neighbors, subject, rivals),
    captions: members.sum(member => member.support(subject)),
  })

  meanings.sort_by(meaning => meaning.rank())

  var by_standing = Map<Standing, Group>()
  prove every member in members { follows_names(tree, shoot, rivals, member) }
  for member in members {
    invariant every _, group in by_standing {
      every each in group.members { follows_names(tree, shoot, rivals, each) }
    }

    edits = decided.edits(shoot.id, shoot.pictures[member.picture].file)
    standing: Standing = match tagging.reading(tree, edits, entry.tag.key) {
      :open => open_standing(member, meanings)
      :subject(id) => :chosen(id)
      :discarded => :discarded
    }

    by_standing.get_or_insert(standing, Group { standing, members: [] }).members.push(member)
  }

  Question { meanings, groups: by_standing.values().sorted_by(group => place(group.standing)) }
}

fn read_caption(tree: Vocabulary, shoot: Shoot, rivals: [SubjectId], picture: Size) -> Member {
  claim follows_names(tree, shoot, rivals, result)

  found = clues.from_caption(tree, shoot.pictures[picture].caption)
  Member {
    picture,
    caption: Map.of(rivals, id => (id, clues.weigh(tree, found, id, rivals))),
    naming: clues.naming(found, rivals),
  }
}

// A caption that names any of an ambiguous tag's meanings agrees with just those that it names. Any
// other caption is left to its scores.
spec fn follows_names(tree: Vocabulary, shoot: Shoot, rivals: [SubjectId], member: Member) -> Bool {
  opaque
  picture = shoot.pictures.get(member.picture) else return false
  caption = picture.caption
  if rivals.size >= 2 and any rival in rivals { clues.names(tree, caption, rival) } {
    every subject: SubjectId {
      member.disagrees(subject) != (rivals.has(subject) and clues.names(tree, caption, subject))
    }
  } else {
    member.naming.is_empty()
  }
}

// The other tags decide, and the captions only break a tie.
fn Meaning.rank(self) -> (Int, Int) { (-@tags.score, -@captions) }

fn open_standing(member: Member, meanings: [Meaning]) -> Standing {
  claim if meanings.first() is some(first) {
    (result is :apart(_)) == member.disagrees(first.subject)
  }

  claim if result is :apart(subject) and meanings.any(meaning => member.names(meaning.subject)) {
    member.names(subject)
  }

  // A meaning that's named beats one that isn't, whatever their scores.
  favorite = meanings.min_by(
    meaning => (not member.names(meaning.subject), -member.support(meaning.subject))
  ) else return :together
  if member.disagrees(meanings[0].subject) { :apart(favorite.subject) } else { :together }
}

table place(standing: Standing) -> Int {
  :together  => 0
  :apart(_)  => 1
  :chosen(_) => 2
  :discarded => 3
}

pub fn Standing.is_open(self) -> Bool { self is :together | :apart(_) }

// A subject that isn't one of the tag's meanings gets no support from a caption.
fn Member.support(self, subject: SubjectId) -> Int { @caption.get(subject)?.score else 0 }

fn Member.names(self, subject: SubjectId) -> Bool {
  @naming.any(clue => clue.subjects == [subject])
}

// Returns the caption's words that point to a meaning. A phrase that names it is among them even if
// it scores nothing, as it does when all the other meanings are narrower.
pub fn Member.words_for(self, meaning: SubjectId) -> List<Text> {
  var words = @caption[meaning].words
  for clue in @naming {
    if clue.subjects == [meaning] { words.push_unique(clue.word) }
  }

  words
}

// A caption that names any meanings disagrees with every other subject. One that names none
// disagrees with a subject if it points more strongly to another meaning.
fn Member.disagrees(self, subject: SubjectId) -> Bool {
  claim if @naming.is_empty() {
    result == any other, evidence in @caption {
      other != subject and evidence.score > (@caption.get(subject)?.score else 0)
    }
  }

  if not @naming.is_empty() { return not @names(subject) }
  @caption.any((_, evidence) => evidence.score > @support(subject))
}

// Returns the meaning to offer for an open group. There's none if the clues leave a tie.
pub fn Question.suggestion(self, standing: Standing) -> SubjectId? {
  match standing {
    :together => match @meanings {
      [only] => only.subject
      [first, second, ..] if first.rank() != second.rank() => first.subject
      else => none
    }
    :apart(subject) => subject
    :chosen(_) | :discarded => none
  }
}

// Returns the pictures that a choice of `subject` reaches. Those whose captions disagree with it
// are held back, unless that's all of them, in which case the editor is overruling the captions.
pub fn reach(members: [Member], subject: SubjectId) -> List<Member> {
  claim every member in members { member.disagrees(subject) or result.has(member) }
  claim every member in result { members.has(member) }
  claim result.all(member => not member.disagrees(subject))
    or (members.all(member => member.disagrees(subject)) and result == members)

  agreeing = members.filter(member => not member.disagrees(subject))
  if agreeing.is_empty() { members } else { agreeing }
}
