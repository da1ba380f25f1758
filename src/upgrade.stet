// Brings the decisions that an earlier version saved up to date with how tags are keyed now.
part of decisions

pub fn Decisions.upgrade(edit self, shoots: [Shoot]) {
  // Signs come second, since they're matched to keys that have only characters that show.
  @update_keys()
  @add_signs(shoots)
}

// A saved file may have keys with characters that don't show, which no tag's key has. This moves
// those choices to the keys that their tags have now.
fn Decisions.update_keys(edit self) {
  for _, edit edits in @by_picture { edits.update_keys() }
}

fn Edits.update_keys(edit self) {
  // No choice under a current key is changed, and no removal or addition is.
  claim every key, choice in old @choices { phrase.key(key) != key or @choices.get(key) == choice }

  claim @removed == old @removed and @added == old @added

  for saved in @choices.keys() {
    key = phrase.key(saved)
    if key != saved and @choices.swap_remove(saved) is some(choice) and not @choices.has(key) {
      @choices[key] = choice
    }
  }
}

// Gives each choice from before signs counted to the tags that it was made for. One whose picture
// or tag isn't here waits for a later run.
fn Decisions.add_signs(edit self, shoots: [Shoot]) {
  var waiting = @unsigned_keys.take()
    else Map.of_pairs(@by_picture.map((id, edits) => (id, edits.choices.keys())))
  for shoot in shoots {
    for picture in shoot.pictures {
      id = PictureId { shoot: shoot.id, file: picture.file }
      edit keys = waiting.get(id) else continue
      edit edits = @by_picture.get(id) else continue
      by_key = picture.tags.group_by(tag => phrase.unsigned_key(tag.text))
      for key in keys {
        if by_key.get(key) is some(tags) { edits.move_choice(key, tags) }
      }

      keys.retain(key => not by_key.has(key))
    }
  }

  waiting.retain((_, keys) => not keys.is_empty())
  @unsigned_keys = waiting
}

// Tags that shared a choice all keep it. One that lost it might be taken without asking, though the
// editor had discarded it.
fn Edits.move_choice(edit self, key: Str, tags: [Tag]) {
  choice = @choices.swap_remove(key) else return
  for tag in tags { @choices[tag.key] = choice }
}
