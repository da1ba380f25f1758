// What the editor can do on the shoot's screen, and the same corrections for one picture.
part of app

// Opens the shoot's screen, or goes back from it.
pub fn App.toggle_shoot(edit self) {
  if @screen is :shoot { return @show(@came_from) }
  @go_to_shoot(match @screen {
    :pictures => @work.places[@picture].shoot
    else => @current_entry()?.shoot else 0
  })
}

// Does nothing past either end of the batch.
pub fn App.go_to_shoot(edit self, shoot: Int) {
  if not 0 <= shoot < @work.shoots.size { return }
  if @screen is not :shoot { @came_from = @screen }
  (@screen, @shoot, @tally) = (:shoot, shoot, 0)
  @tallies = @work.tallies(shoot)
  @notice.clear()
}

pub fn App.selected_subject(self) -> SubjectId? { @tallies.get(@tally)?.subject }

// If the subject isn't listed, the selection stays as near to its row as it can.
fn App.select_subject(edit self, subject: SubjectId?) {
  @tally = @tallies.find_where(tally => tally.subject == subject)
    else min(@tally, max(@tallies.size - 1, 0))
}

// Corrects the shoot or the one picture that's on the screen, as one step of undo.
pub fn App.correct(edit self, wanted: Correction) {
  selected = @selected_subject()
  (at, scope, origin): (Size, Scope, Origin) = match @screen {
    :queue => return
    :pictures => {
      place = @work.places[@picture]
      (place.shoot, :picture(place.picture), :picture(@picture))
    }
    :shoot => (@shoot, :whole_shoot, :shoot(@shoot, selected))
  }

  shoot = @work.shoots[at]
  plan = correction.plan(@work.tree, shoot, @work.decided, wanted, scope)
  @notice = report(plan)
  if plan.changed.is_empty() { return }

  pictures: Text = match scope {
    :whole_shoot => "{plan.changed.size.with_noun("picture")} of {shoot.id.title()}"
    :picture(only) => shoot.pictures[only].file
  }

  summary = "{describe(@work.tree, wanted)} {pictures}"
  @notice.add(" {summary}.")

  spec earlier = @work.decided
  step = @work.revise(at, plan.changed)
  @history.push(Done { step, summary, origin, before: proof_only(earlier) })

  if @screen is :shoot {
    @tallies = @work.tallies(@shoot)
    @select_subject(selected)
  }
}

fn describe(tree: Vocabulary, wanted: Correction) -> Text {
  match wanted {
    :remove(subject) => "{tree.name(subject)} is removed from"
    :restore(subject) => "{tree.name(subject)} is restored to"
    :add(subject) => "{tree.name(subject)} is added to"
  }
}

// The counts come ahead of any name, which might push them off the screen.
fn report(plan: Plan) -> Text {
  var text = "{plan.changed.size.with_noun("picture")} changed."
  if plan.cut_count > 0 {
    text.add(" The limit now cuts a keyword on {plan.cut_count.with_noun("picture")}.")
  }

  if not plan.left_out.is_empty() {
    count = plan.left_out.size.with_noun("was", "were")
    text.add(" {count} left out: {plan.left_out.join(", ")}.")
  }

  text
}
