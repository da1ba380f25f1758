// crane VOCABULARY PICTURES FOLDER
//
// Reviews photographers' tags against an agency's vocabulary.
import cli
import io
import json
import printf
import screen_io { ScreenIo }
import terminal
import extra/term_ui as ui
import ./app { App }
import ./batch { Shoot }
import ./decisions { Decisions, PictureId }
import ./export
import ./outline
import ./review { Review }
import ./view
import ./vocabulary { Vocabulary }
import ./workspace { Workspace }

// Maps photographers' tags to an agency's vocabulary.
data Options {
  vocabulary: cli.File,  // the agency's limit, subjects and synonyms
  pictures: cli.File,    // a CSV file with the columns shoot, file, caption and tags
  folder: cli.File,      // where decisions and keywords.csv are saved; created if it's missing
}

Options is cli.Cli {
  vocabulary as "VOCABULARY", pictures as "PICTURES", folder as "FOLDER"
}

// Every decision is made by one of these, so their claims cover all that the editor can do.
claim never uses Review.revise except [
  App.choose,
  App.discard,
  App.reopen,
  App.repeat_answer,
  App.remove_or_restore,
  App.correct,
]

// Nothing is written but the folder, its decisions and its export.
claim never uses files except [files.read, Workspace.open, Workspace.save, Workspace.export]

// How long the program has to finish after a signal such as SIGTERM.
const time_to_stop = 5s

const save_delay = 200ms
const retry_delay = 2s

type Failure { message: LogLine }

// `saved_revision` is the revision of the review that the folder holds.
type State { app: App, saved_revision: Int = 0 }

fn read_input(path: Path) -> Text {
  io.read_text(path) catch e { fail Failure { message: "{e}" } }
}

fn load_vocabulary(path: Path) -> Vocabulary {
  text = read_input(path)
  outline.parse(text) catch e {
    fail Failure { message: "{path.display()}, line {e.line}: {e.problem.message}" }
  }
}

fn load_shoots(path: Path) -> List<Shoot> {
  text = read_input(path)
  batch.parse(text) catch e {
    fail Failure { message: "{path.display()}, line {e.line}: {e.problem.message()}" }
  }
}

fn open_workspace(path: Path) -> Workspace {
  Workspace.open(path) catch e {
    match e {
      workspace.InUse(_) => fail Failure { message: "another review is using {path.display()}" }
      io.Error(reason) => fail Failure { message: "{reason}" }
    }
  }
}

fn protect_input(folder: Workspace, input: Path) {
  is_at_risk = folder.would_overwrite(input) catch e { fail Failure { message: "{e}" } }
  if is_at_risk {
    fail Failure { message: "{input.display()} would be overwritten, so choose another folder" }
  }
}

fn load_decisions(folder: Workspace, shoots: [Shoot]) -> Decisions {
  var decided = folder.load() catch e {
    match e {
      json.Error(reason) => fail Failure {
        message: "{folder.decisions_path().display()} is damaged: {reason}",
      }
      io.Error(reason) => fail Failure { message: "{reason}" }
    }
  }

  decided.upgrade(shoots)
  decided
}

// The screen has room for only a few. This list is still on the terminal once the screen has gone.
fn print_lost_subjects(work: Review) {
  lost = work.lost_subjects()
  if lost.is_empty() { return }
  io.print_error("crane: these subjects left the vocabulary, so decisions about them don't apply:")
  for name, pictures in lost {
    io.print_error("  {name}")
    for picture in pictures.added_to { print_place("added to", picture) }
    for picture in pictures.removed_from { print_place("removed from", picture) }
  }
}

fn print_place(what: Str, picture: PictureId) {
  place = printf.replace_control_chars("{picture.file} in {picture.shoot.title()}")
  io.print_error("    {what} {place}")
}

fn State.is_saved(self) -> Bool { @saved_revision == @app.work.revision }

fn State.save(edit self, folder: Workspace) {
  // The decisions count as saved only once they have been.
  claim before Workspace.save(_, decided) { identical(decided, (old @app).work.decided) }
  claim @is_saved() == ((old self).is_saved() or Workspace.save returned _)
  claim succeeds == @is_saved()

  if @is_saved() { return }
  folder.save(@app.work.decided)
  @saved_revision = @app.work.revision
  @app.save_failure = none
}

// The review goes on after a failure, which stays on the screen until a later try succeeds.
fn autosave(edit state: State, folder: Workspace) {
  delay = if state.app.save_failure is none { save_delay } else { retry_delay }
  if not state.is_saved() and ui.every("save", delay) {
    state.save(folder) catch e { state.app.save_failure = "{e}" }
  }
}

fn export_if_requested(edit app: App, folder: Workspace) {
  claim before Workspace.export(_, text) {
    work = (old app).work
    (old app).export is :requested and text == export.to_csv(work.tree, work.shoots, work.decided)
  }

  if app.export is not :requested { return }
  app.export = :idle
  folder.export(export.to_csv(app.work.tree, app.work.shoots, app.work.decided)) catch e {
    app.notice = "Not exported: {e}"
    return
  }

  app.notice =
    "Exported {app.work.places.size.with_noun("picture")} to {folder.export_path().display()}."
}

fn run_on_screen(edit state: State, folder: Workspace) -> ui.Ending {
  // `ui.run` would copy the whole batch at every key.
  (ending, received) = terminal.full_screen(time_to_stop, screen => with ScreenIo = screen.io() {
    ui.run_without_undo((edit provider) => with ui.View = edit provider {
      view.show(edit state.app)
      export_if_requested(edit state.app, folder)
      autosave(edit state, folder)
    })
  }) catch e {
    fail Failure { message: "can't use the terminal: {e}" }
  }

  // If a signal stopped the program, it exits by that signal once main has returned.
  if received is some(signal) { Signals.exit_with_signal(signal) }
  ending
}

fn run(options: Options) -> ui.Ending {
  // The review starts only if neither input is one of the files that it writes.
  claim before run_on_screen(_, _) {
    Workspace.would_overwrite(input: options.vocabulary.path()) returned false
      and Workspace.would_overwrite(input: options.pictures.path()) returned false
  }

  tree = load_vocabulary(options.vocabulary.path())
  shoots = load_shoots(options.pictures.path())
  folder = open_workspace(options.folder.path())
  protect_input(folder, options.vocabulary.path())
  protect_input(folder, options.pictures.path())

  decided = load_decisions(folder, shoots)
  var state = State { app: App.new(Review.new(tree, shoots, decided)) }
  print_lost_subjects(state.app.work)
  ending = run_on_screen(edit state, folder)

  state.save(folder) catch e {
    Console.print(json.encode(state.app.work.decided))
    fail Failure { message: "can't save decisions.json, so its text is printed above: {e}" }
  }

  ending
}

fn main() -> u8 {
  options = cli.read<Options>("crane") catch e { return cli.report(e) }
  ending = run(options) catch failure { return io.report(1, "crane: {failure.message}") }
  match ending {
    :quit => 0
    :interrupted => 130  // as a shell reports Ctrl-C
  }
}
