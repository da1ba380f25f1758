// A whole shoot's keywords, subject by subject.
import ./batch { Shoot }
import ./decisions { Decisions }
import ./sheet { Status }
import ./tagging
import ./vocabulary { SubjectId, Vocabulary }

// `pictures` has positions in the shoot. `tags` has the first spelling of each settled tag that
// stands for the subject, by its key, and `added_count` is how many pictures it was added to.
pub data Tally {
  subject: SubjectId,
  pictures: List<(Size, Status)> = [],
  tags: Map<Text, Text> = Map(),
  added_count: Int = 0,
}

// Lists each subject that the pictures have or have had removed, in the vocabulary's order.
pub fn tallies(tree: Vocabulary, shoot: Shoot, decided: Decisions) -> List<Tally> {
  var found = Map<SubjectId, Tally>()
  for at, picture in shoot.pictures {
    edits = decided.edits(shoot.id, picture.file)
    for (subject, status) in sheet.statuses(tree, picture, edits) {
      found.get_or_insert(subject, Tally { subject }).pictures.push((at, status))
    }

    for tag in picture.tags {
      if tagging.reading(tree, edits, tag.key) is :subject(subject) {
        _ = found[subject].tags.get_or_insert(tag.key, tag.text)
      }
    }

    for subject in tagging.added_subjects(tree, edits) { found[subject].added_count += 1 }
  }

  found.values().sorted_by(tally => Int(tally.subject))
}

pub fn Tally.count(self, status: Status) -> Size { @pictures.count(((_, each)) => each == status) }
