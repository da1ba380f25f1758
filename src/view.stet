// The frame around the screens, and the keys that work on all of them.
import unicode
import extra/term_ui as ui
import extra/tui { Run }
import ./app { App, Screen }
import ./batch { ShootId }
import ./phrase
import ./pictures_view
import ./queue_view
import ./search_view
import ./shoot_view
import ./styles { accent, muted, run, settled, strong, warning }

// At 80 columns, this is enough for a name of 120, wherever its words break.
const name_rows = 3

pub fn show(edit state: App) {
  title_bar(state)
  if state.current_shoot() is some(shoot) { shoot_lines(shoot.id) }
  match state.screen {
    :queue => queue_view.show(edit state)
    :pictures => pictures_view.show(edit state)
    :shoot => shoot_view.show(edit state)
  }

  status_lines(state)
  key_lines(state.screen)
  if ui.is_pressed(:tab) { state.switch_screen() }
  if ui.is_pressed(:char('s')) { state.toggle_shoot() }
  if ui.is_pressed(:char('u')) { state.undo() }
  if ui.is_pressed(:char('e')) { state.start_export() }
  if ui.is_pressed(:char('q')) { ui.quit() }
  search_view.show(edit state)
  if state.export is :confirming { export_dialog(edit state) }
}

fn export_dialog(edit state: App) {
  ui.dialog("export", "Export now?", gap: 1, () => {
    ui.text("{state.work.open_count().with_noun("open tag")} will be left out of the keywords.")
    key_line("y export anyway, n keep reviewing")
    if ui.is_pressed(:char('y')) { state.export = :requested }
    if ui.is_pressed(:char('n')) or ui.is_pressed(:escape) { state.export = :idle }
  })
}

fn status_lines(state: App) {
  if state.save_failure is some(reason) { ui.label("Not saved: {reason}", style: warning) }
  ui.column(
    height: :at_most(2),
    () => ui.text(if state.notice.is_empty() { " " } else { state.notice }),
  )
}

fn title_bar(state: App) {
  open = state.work.open_count()
  ui.row(() => {
    ui.label("Which Kind of Crane", style: strong)
    ui.spacer()
    if open == 0 {
      ui.label("All tags are settled. Press e to export.", style: settled)
    } else {
      ui.label("{open.with_commas()} of {state.work.entries.size.with_noun("tag")} open")
    }
  })
}

// If they don't fit on one line, the photographer gets lines that no name can push off the screen.
fn shoot_lines(shoot: ShootId) {
  ui.with_size(height: :fit, (columns, _) => {
    if unicode.display_width(shoot.title()) <= columns {
      return ui.label(shoot.title(), style: accent)
    }

    for name in [phrase.tidy(shoot.name), phrase.tidy(shoot.photographer)] {
      if name.is_empty() { continue }
      ui.column(height: :at_most(name_rows), () => ui.text(name, style: accent))
    }
  })
}

fn key_lines(screen: Screen) {
  match screen {
    :queue => {
      key_line("Enter accept, 1-9 choose, / search, d discard, r reopen, Space list all")
      key_line("↑↓ picture, ←→ tag, n next open, Tab keywords, s shoot, u undo, e export, q quit")
    }
    :pictures => {
      key_line("x remove or restore the selected keyword, c change it, a add a keyword")
      key_line("↑↓ move, ←→ pictures or keywords, Tab queue, s shoot, u undo, e export, q quit")
    }
    :shoot => {
      key_line("x remove, r restore, a add, c change")
      key_line("↑↓ subject, ←→ shoot, s back, u undo, e export, q quit")
    }
  }
}

// Each item of `help` is a key, and then what it does.
fn key_line(help: Str) {
  var line = List<Run>()
  for item in help.split(',') {
    (key, action) = item.trim().cut(' ')
    if not line.is_empty() { line.push(run("  ")) }
    line.extend([run(key, accent), run(" {action else ""}", muted)])
  }

  ui.styled_text(line, wraps: false)
}
