// What the editor can do on the shoot's screen, and the same corrections for one picture.
part of app

// Opens the shoot's screen, or goes back from it.
pub fn App.toggle_shoot(edit self) {
  if @screen is :shoot { return @show(@came_from) }
  @go_to_shoot(match @screen {
    :pictures => @work.places[@picture].shoot
    else => @current_entry()?.shoot else 0
  })
}

// Does nothing past either end of the batch.
pub fn App.go_to_shoot(edit self, shoot: Int) {
  if not 0 <= shoot < @work.shoots.size { return }
  if @screen is not :shoot { @came_from = @screen }
  (@screen, @shoot, @tally) = (:shoot, shoot, 0)
  @tallies = @work.tallies(shoot)
  @notice.clear()
}

pub fn App.selected_subject(self) -> SubjectId? { @tallies.get(@tally)?.subject }

// If the subject isn't listed, the selection stays as near to its row as it can.
fn App.select_subject(edit self, subject: SubjectId?) {
  @tally = @tallies.find_where(tally => tally.subject == subject)
    else min(@tally, max(@tallies.size - 1, 0))
}

// The shoot that a correction would be for, and which of its pictures. The queue has no
// corrections.
fn App.target(self) -> (Size, Scope)? {
  match @screen {
    :queue => none
    :pictures => (@work.places[@picture].shoot, Scope.picture(@work.places[@picture].picture))
    :shoot => (@shoot, Scope.whole_shoot)
  }
}

// Searches for a subject to take this one's place, if anything stands for it.
pub fn App.start_change(edit self, subject: SubjectId) {
  (at, scope) = @target() else return
  if correction.obstacle(@work.tree, @work.shoots[at], @work.decided, subject, scope)
      is some(obstacle) {
    @notice = "{@work.tree.name(subject)} {obstacle.reason}, so it can't be changed."
  } else {
    @open_search(:replacement(subject))
  }
}

// Corrects the shoot or the one picture that's on the screen, as one step of undo.
pub fn App.correct(edit self, wanted: Correction) {
  spec was = old self
  claim every id: PictureId {
    identical(@work.decided.about(id), was.work.decided.about(id))
      or (was.current_shoot() is some(current) and id.shoot == current.id)
  }

  claim if was.screen is :shoot {
    is_correction(was, was.shoot, :whole_shoot, wanted, @work.decided)
  }

  claim if was.screen is :pictures {
    place = was.work.places[was.picture]
    is_correction(was, place.shoot, :picture(place.picture), wanted, @work.decided)
  }

  (at, scope) = @target() else return
  shoot = @work.shoots[at]
  plan = correction.plan(@work.tree, shoot, @work.decided, wanted, scope)
  summary = notices.summary(@work.tree, shoot, wanted, scope, plan.changed.size)
  @notice = notices.after_correction(plan, summary)
  if plan.changed.is_empty() { return }

  selected = @selected_subject()

  // A change decides tags that were taken without asking, and those join the queue.
  queued: Queued? = if wanted is :change(_, _) {
    Queued { shoot: at, keys: @work.queued_keys(at) }
  } else {
    none
  }

  @commit(at, take plan.changed, summary, queued)
  if queued is some(kept) { @requeue(kept) }

  if @screen is :shoot {
    @tallies = @work.tallies(at)

    // If the old subject has gone from the list, the new one is selected.
    if wanted is :change(_, to) { @select_subject(to) }
    @select_subject(selected)
  }
}

// The queue stays on its tag, unless that has left it.
fn App.requeue(edit self, kept: Queued) {
  current = @current_entry().map(entry => (entry.shoot, copy entry.tag.key))
  (@asked, @rows, @earlier_answer) = (no_question, [], none)
  @work.requeue(kept.shoot, kept.keys)
  if @work.entries.is_empty() { return }
  same = @work.entries.find_where(entry => current == (entry.shoot, entry.tag.key))
  if same is none { @row = 0 }
  @ask(same else min(@entry, @work.entries.size - 1))
}
