// The frame around the screens, and the keys that work on all of them.
import extra/term_ui as ui
import extra/tui { Run }
import ./app { App }
import ./queue_view
import ./styles { accent, muted, run, settled, strong, warning }

const queue_keys = [
  [("Enter", "accept"), ("1-9", "choose"), ("d", "discard"), ("r", "reopen"), ("u", "undo")],
  [
    ("↑↓", "group or picture"),
    ("←→", "tag"),
    ("n", "next open"),
    ("Space", "list all"),
    ("q", "quit"),
  ],
]

pub fn show(edit state: App) {
  title_bar(state)
  queue_view.show(edit state)
  if state.save_failure is some(reason) { ui.label("Not saved: {reason}", style: warning) }
  ui.column(
    height: :at_most(2),
    () => ui.text(if state.notice.is_empty() { " " } else { state.notice }),
  )
  for keys in queue_keys { key_line(keys) }

  if ui.is_pressed(:char('u')) { state.undo() }
  if ui.is_pressed(:char('q')) { ui.quit() }
}

fn title_bar(state: App) {
  open = state.work.open_count()
  ui.row(() => {
    ui.label("Which Kind of Crane", style: strong)
    ui.spacer()
    if open == 0 {
      ui.label("All tags are settled", style: settled)
    } else {
      ui.label("{open.with_commas()} of {state.work.entries.size.with_noun("tag")} open")
    }
  })
}

fn key_line(keys: [(Str, Str)]) {
  var line = List<Run>()
  for (key, action) in keys { line.extend([run(key, accent), run(" {action}  ", muted)]) }
  ui.styled_text(line, wraps: false)
}
