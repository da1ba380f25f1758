// The longer notices. In each, the counts come ahead of any names, which might push them off the
// screen.
import ./batch { Shoot }
import ./correction { Correction, Plan, Scope }
import ./review { Review }
import ./sheet { Line }
import ./vocabulary { Vocabulary }

// Says what became of the saved decisions, if there's anything to say.
pub fn at_start(work: Review) -> Text {
  var parts = List<Text>()
  if work.reopened_count > 0 {
    pictures = work.reopened_count.with_noun(
      "picture whose new caption disagrees",
      "pictures whose new captions disagree",
    )
    parts.push("Reopened {pictures}.")
  }

  lost = work.lost_subjects().keys()
  if not lost.is_empty() {
    count = lost.size.with_noun("subject")
    hint = if lost.size > 1 { " (quit to see them all)" } else { "" }
    parts.push(
      "Decisions about {count} that left the vocabulary don't apply{hint}: {lost.join("; ")}"
    )
  }

  parts.join(" ")
}

// Says what a correction does, in the words that its undo repeats.
pub fn summary(
  tree: Vocabulary,
  shoot: Shoot,
  wanted: Correction,
  scope: Scope,
  count: Size,
) -> Text {
  pictures: Text = match scope {
    :whole_shoot => "{count.with_noun("picture")} of {shoot.id.title()}"
    :picture(only) => shoot.pictures[only].file
  }

  match wanted {
    :remove(subject) => "{tree.name(subject)} is removed from {pictures}"
    :restore(subject) => "{tree.name(subject)} is restored to {pictures}"
    :add(subject) => "{tree.name(subject)} is added to {pictures}"
    :change(from, to) => "{tree.name(from)} is changed to {tree.name(to)} on {pictures}"
  }
}

pub fn after_correction(plan: Plan, done: Str) -> Text {
  var text = "{plan.changed.size.with_noun("picture")} changed."
  if plan.cut_count > 0 {
    text.add(" The limit now cuts a keyword on {plan.cut_count.with_noun("picture")}.")
  }

  if not plan.left_out.is_empty() {
    count = plan.left_out.size.with_noun("was", "were")
    text.add(" {count} left out: {plan.left_out.join(", ")}.")
  }

  if not plan.changed.is_empty() { text.add(" {done}.") }
  text
}

// Names those of a picture's other keywords that it no longer has.
pub fn after_removal(tree: Vocabulary, done: Str, others: [Line], now: [Line]) -> Text {
  listed = Set.of(now.map(line => line.subject))
  gone = others.filter(line => not listed.has(line.subject)).map(line => tree.name(line.subject))
  if gone.is_empty() { "{done}." } else { "{done}, along with {gone.join(", ")}." }
}
