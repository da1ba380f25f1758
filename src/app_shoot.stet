// What the editor can do on the shoot's screen, and the same corrections for one picture.
part of app

// Opens the shoot's screen, or goes back from it.
pub fn App.toggle_shoot(edit self) {
  if @screen is :shoot { return @show(@came_from) }
  @go_to_shoot(match @screen {
    :pictures => @work.places[@pictures.picture].shoot
    else => @current_entry()?.shoot else 0
  })
}

// Does nothing past either end of the batch.
pub fn App.go_to_shoot(edit self, shoot: Int, selected: SubjectId? = none) {
  if not 0 <= shoot < @work.shoots.size { return }
  if @screen is not :shoot { @came_from = @screen }
  @screen = :shoot
  @shoot.go_to(@work, shoot, selected)
  @notice.clear()
}

// The shoot that a correction would be for, and which of its pictures. The queue has no
// corrections.
fn App.target(self) -> (Size, Scope)? {
  match @screen {
    :queue => none
    :pictures => (
      @work.places[@pictures.picture].shoot,
      Scope.picture(@work.places[@pictures.picture].picture),
    )
    :shoot => (@shoot.position, Scope.whole_shoot)
  }
}

// Searches for a subject to take this one's place, if anything stands for it.
pub fn App.start_change(edit self, subject: SubjectId) {
  (at, scope) = @target() else return
  if correction.obstacle(@work.tree, @work.shoots[at], @work.decided, subject, scope)
      is some(obstacle) {
    @notice = "{@work.tree.name(subject)} {obstacle.reason}, so it can't be changed."
  } else {
    @open_search(:replacement(subject))
  }
}

// Corrects the shoot or the one picture that's on the screen, as one step of undo.
pub fn App.correct(edit self, wanted: Correction) {
  spec was = old self
  claim every id: PictureId {
    identical(@work.decided.about(id), was.work.decided.about(id))
      or (was.current_shoot() is some(current) and id.shoot == current.id)
  }

  claim if was.screen is :shoot {
    is_correction(was, was.shoot.position, :whole_shoot, wanted, @work.decided)
  }

  claim if was.screen is :pictures {
    place = was.work.places[was.pictures.picture]
    is_correction(was, place.shoot, :picture(place.picture), wanted, @work.decided)
  }

  (at, scope) = @target() else return
  shoot = @work.shoots[at]
  plan = correction.plan(@work.tree, shoot, @work.decided, wanted, scope)
  summary = notices.summary(@work.tree, shoot, wanted, scope, plan.changed.size)
  @notice = notices.after_correction(plan, summary)
  if plan.changed.is_empty() { return }

  // A change decides tags that were taken without asking, and those join the queue.
  queued: Queued? = if wanted is :change(_, _) {
    Queued { shoot: at, keys: @work.queued_keys(at) }
  } else {
    none
  }

  @commit(at, take plan.changed, summary, queued)
  if queued is some(kept) { @requeue(kept) }
  if @screen is :shoot {
    @shoot.recount(@work, if wanted is :change(_, to) { to } else { none })
  }
}

// The queue stays on its tag, unless that has left it.
fn App.requeue(edit self, kept: Queued) {
  current = @current_entry().map(entry => (entry.shoot, copy entry.tag.key))
  @queue.clear()
  @work.requeue(kept.shoot, kept.keys)
  if @work.entries.is_empty() { return }
  same = @work.entries.find_where(entry => current == (entry.shoot, entry.tag.key))
  if same is none { @queue.row = 0 }
  @queue.ask(@work, same else min(@queue.entry, @work.entries.size - 1))
}
