// The tags that need the editor: one entry for each such tag in each shoot.
import ./batch { Shoot, Tag }
import ./decisions { Decisions, PictureId }
import ./tagging
import ./vocabulary { Vocabulary }

// `shoot` is a position in the batch, and `pictures` are positions in that shoot.
pub data Entry { shoot: Size, tag: Tag, pictures: List<Size> = [] }

// An entry's shoot is in the batch, and each of its pictures is in that shoot and has its tag.
pub spec fn Entry.fits(self, shoots: [Shoot]) -> Bool {
  @shoot < shoots.size and every at in @pictures {
    shoots[@shoot].pictures.get(at) is some(picture)
      and any tag in picture.tags { tag.key == @tag.key }
  }
}

pub fn build(tree: Vocabulary, shoots: [Shoot], decided: Decisions) -> List<Entry> {
  claim every entry in result { entry.fits(shoots) }

  var entries = List<Entry>()
  for at in 0..shoots.size { entries.append(for_shoot(tree, shoots, at, decided, Set())) }
  entries
}

// Lists a shoot's tags that need review, and those whose keys are in `kept`. Tags with several
// meanings come first and those with none come last.
pub fn for_shoot(
  tree: Vocabulary,
  shoots: [Shoot],
  at: Size,
  decided: Decisions,
  kept: Set<Text>,
) -> List<Entry> {
  claim every entry in result { entry.fits(shoots) }

  shoot = shoots[at]
  var by_key = Map<Text, Entry>()
  for position, picture in shoot.pictures {
    invariant every key, entry in by_key {
      entry.tag.key == key and entry.shoot == at and entry.fits(shoots)
    }

    for tag in picture.tags {
      by_key.get_or_insert_by(tag.key, () => Entry { shoot: at, tag }).pictures.push(position)
    }
  }

  var asked = by_key.values()
    .filter(entry => kept.has(entry.tag.key) or needs_review(tree, shoot, decided, entry))
  asked.sort_by(entry => -min(tree.possible_meanings(entry.tag.key).size, 2))
  asked
}

// A tag that was once decided stays in the queue, so that the decision can be seen and changed.
fn needs_review(tree: Vocabulary, shoot: Shoot, decided: Decisions, entry: Entry) -> Bool {
  tree.sure_meaning(entry.tag.key) is none
    or entry.pictures.any(
      at => decided.edits(shoot.id, shoot.pictures[at].file).choices.has(entry.tag.key)
    )
}

pub spec fn Entry.has_open_picture(
  self,
  tree: Vocabulary,
  shoot: Shoot,
  decided: Decisions,
) -> Bool {
  any at in @pictures {
    shoot.pictures.get(at) is some(picture)
      and tagging.reading(
        tree,
        decided.about(PictureId { shoot: shoot.id, file: picture.file }),
        @tag.key,
      ) is :open
  }
}

pub fn Entry.is_open(self, tree: Vocabulary, shoot: Shoot, decided: Decisions) -> Bool {
  claim result == @has_open_picture(tree, shoot, decided)

  @pictures.any(at => {
    tagging.reading(tree, decided.edits(shoot.id, shoot.pictures[at].file), @tag.key) is :open
  })
}
