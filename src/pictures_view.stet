// The pictures' screen: the batch on the left, and one picture's keywords on the right.
import extra/term_ui as ui
import extra/tui { Run, Style }
import ./app { App }
import ./review { Review }
import ./sheet { Line }
import ./styles { accent, muted, plain, run, strong, warning }
import ./tagging

pub fn show(edit state: App) {
  ui.row(height: :fill, () => {
    ui.panel("Pictures", width: :percent(28), () => {
      picture_list(edit state)
      if ui.is_pressed(:right) or ui.is_pressed(:enter) { ui.focus("keywords") }
    })

    keyword_panel(edit state)
  })
}

fn picture_list(edit state: App) {
  selected = ui.list("batch", state.work.places.size, state.picture, at => {
    place = state.work.places[at]
    shoot = state.work.shoots[place.shoot]
    if place.picture == 0 { ui.label(shoot.id.title(), style: accent) }
    ui.label(" {shoot.pictures[place.picture].file}")
  })

  state.select_picture(selected)
}

fn keyword_panel(edit state: App) {
  title = copy state.work.picture(state.picture).file
  ui.panel(title, width: :fill, () => {
    ui.column(height: :at_most(3), () => ui.text(state.work.picture(state.picture).caption))
    ui.column(height: :at_most(3), () => ui.styled_text(tag_runs(state.work, state.picture)))
    ui.separator()

    lines = state.work.keyword_lines(state.picture)
    kept = lines.count(line => line.status is :kept)
    ui.label("{kept} of {state.work.tree.limit.with_noun("keyword")} allowed", style: muted)
    state.keyword =
      ui.list("keywords", lines.size, state.keyword, at => keyword_row(state.work, at, lines[at]))

    if ui.is_pressed(:char('x')) or ui.is_pressed(:delete) { state.remove_or_restore() }
    if ui.is_pressed(:left) or ui.is_pressed(:escape) { ui.focus("batch") }
  })
}

// The photographer's tags, with a mark on those that give no keyword.
fn tag_runs(work: Review, picture: Size) -> List<Run> {
  var runs: List<Run> = [run("Tags: ", muted)]
  for at, tag in work.picture(picture).tags {
    if at > 0 { runs.push(run(", ", muted)) }
    runs.push(match tagging.reading(work.tree, work.edits(picture), tag.key) {
      :subject(_) => run(tag.text)
      :open => run("{tag.text} (open)", warning)
      :discarded => run("{tag.text} (discarded)", muted)
    })
  }

  runs
}

fn keyword_row(work: Review, at: Size, line: Line) {
  var sources = line.narrower.map(id => work.tree.subjects[id].name).join(", ")
  if not sources.is_empty() {
    sources = if line.is_tagged { "tagged, and from {sources}" } else { "from {sources}" }
  }

  (mark, style, reason): (Text, Style, Text) = match line.status {
    :kept => ("{at + 1}", if line.is_tagged { strong } else { plain }, sources)
    :cut => ("–", muted, "over the limit")
    :removed => ("✗", Style { dim: true, strike: true }, "removed")
  }

  name = work.tree.name(line.subject)
  ui.styled_text(
    [run("{mark.pad_start(2)} ", accent), run(name, style), run("  {reason}", muted)],
    wraps: false,
  )
}
