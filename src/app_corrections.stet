// What the editor can do to keywords, on one picture or on a whole shoot.
part of app

// The shoot that a correction would be for, and which of its pictures. The queue has no
// corrections.
fn App.target(self) -> (Size, Scope)? {
  match @screen {
    :queue => none
    :pictures => (@place().shoot, Scope.picture(@place().picture))
    :shoot => (@shoot.position, Scope.whole_shoot)
  }
}

// Removes the selected keyword from this one picture, or restores it if it was removed.
pub fn App.remove_or_restore(edit self) {
  spec was = old self
  spec chosen = was.pictures.picture
  claim every id: PictureId {
    identical(@work.decided.about(id), was.work.decided.about(id))
      or (id.shoot == @work.shoots[@work.places[chosen].shoot].id
        and id.file == @work.picture(chosen).file)
  }

  // The selected keyword changes, and nothing else on that picture does.
  claim if was.work.keyword_lines(chosen).get(was.pictures.keyword) is some(selected) {
    keyword = was.work.tree.subjects[selected.subject].name
    change: Change = if selected.status is :removed { :restore(keyword) } else { :remove(keyword) }
    change.turns(was.work.picture(chosen).caption, was.work.edits(chosen), @work.edits(chosen))
  }

  (at, place) = (@pictures.picture, @place())
  before = @work.keyword_lines(at)
  line = before.get(@pictures.keyword) else return
  name = @work.tree.subjects[line.subject].name
  (change, verb): (Change, Str) = if line.status is :removed {
    (:restore(name), "restored to")
  } else {
    (:remove(name), "removed from")
  }

  records = @work.decided.records_after(@work.shoots[place.shoot], [place.picture], change)
  summary = "{name} is {verb} {@work.picture(at).file}"
  @commit(place.shoot, records, summary)

  others = before.filter(other => other.subject != line.subject)
  @notice = notices.after_removal(@work.tree, summary, others, @work.keyword_lines(at))
}

// Searches for a subject to take this one's place, if anything stands for it.
pub fn App.start_change(edit self, subject: SubjectId) {
  (at, scope) = @target() else return
  if correction.obstacle(@work.tree, @work.shoots[at], @work.decided, subject, scope)
      is some(obstacle) {
    @notice = "{@work.tree.name(subject)} {obstacle.reason}, so it can't be changed."
  } else {
    @open_search(:replacement(subject))
  }
}

// Corrects the shoot or the one picture that's on the screen, as one step of undo.
pub fn App.correct(edit self, wanted: Correction) {
  spec was = old self
  claim every id: PictureId {
    identical(@work.decided.about(id), was.work.decided.about(id))
      or (was.current_shoot() is some(current) and id.shoot == current.id)
  }

  claim if was.screen is :shoot {
    is_correction(was, was.shoot.position, :whole_shoot, wanted, @work.decided)
  }

  claim if was.screen is :pictures {
    place = was.work.places[was.pictures.picture]
    is_correction(was, place.shoot, :picture(place.picture), wanted, @work.decided)
  }

  (at, scope) = @target() else return
  shoot = @work.shoots[at]
  plan = correction.plan(@work.tree, shoot, @work.decided, wanted, scope)
  summary = notices.summary(@work.tree, shoot, wanted, scope, plan.changed.size)
  @notice = notices.after_correction(plan, summary)
  if plan.changed.is_empty() { return }

  queued = @queued_before(wanted, at)
  @commit(at, take plan.changed, summary, queued)
  if queued is some(kept) { @requeue(kept) }
  if @screen is :shoot { @shoot.recount(@work, wanted.replacement()) }
}

// A change decides tags that were taken without asking, and those join the queue. No other
// correction alters which tags it has.
fn App.queued_before(self, wanted: Correction, shoot: Size) -> Queued? {
  if wanted is not :change(_, _) { return none }
  Queued { shoot, keys: @work.queued_keys(shoot) }
}

// The queue stays on its tag, unless that has left it.
fn App.requeue(edit self, kept: Queued) {
  current = @current_entry().map(entry => (entry.shoot, copy entry.tag.key))
  @queue.clear()
  @work.requeue(kept.shoot, kept.keys)
  if @work.entries.is_empty() { return }
  same = @work.entries.find_where(entry => current == (entry.shoot, entry.tag.key))
  if same is none { @queue.row = 0 }
  @queue.ask(@work, same else min(@queue.entry, @work.entries.size - 1))
}
