// crane VOCABULARY PICTURES
//
// Reviews photographers' tags against an agency's vocabulary.
import cli
import io
import screen_io { ScreenIo }
import terminal
import extra/term_ui as ui
import ./app { App }
import ./batch { Shoot }
import ./decisions { Decisions }
import ./outline
import ./review { Review }
import ./view
import ./vocabulary { Vocabulary }

// Maps photographers' tags to an agency's vocabulary.
data Options {
  vocabulary: cli.File,  // the agency's limit, subjects and synonyms
  pictures: cli.File,    // a CSV file with the columns shoot, file, caption and tags
}

Options is cli.Cli { vocabulary as "VOCABULARY", pictures as "PICTURES" }

// How long the program has to finish after a signal such as SIGTERM.
const time_to_stop = 5s

type Failure { message: LogLine }

fn read_input(path: Path) -> Text {
  io.read_text(path) catch e { fail Failure { message: "{e}" } }
}

fn load_vocabulary(path: Path) -> Vocabulary {
  text = read_input(path)
  outline.parse(text) catch e {
    fail Failure { message: "{path.display()}, line {e.line}: {e.problem.message}" }
  }
}

fn load_shoots(path: Path) -> List<Shoot> {
  text = read_input(path)
  batch.parse(text) catch e {
    fail Failure { message: "{path.display()}, line {e.line}: {e.problem.message()}" }
  }
}

fn run_on_screen(edit app: App) -> ui.Ending {
  // `ui.run` would copy the whole state at every key.
  (ending, received) = terminal.full_screen(time_to_stop, screen => with ScreenIo = screen.io() {
    ui.run_without_undo((edit provider) => with ui.View = edit provider { view.show(edit app) })
  }) catch e {
    fail Failure { message: "can't use the terminal: {e}" }
  }

  // If a signal stopped the program, it exits by that signal once main has returned.
  if received is some(signal) { Signals.exit_with_signal(signal) }
  ending
}

fn run(options: Options) -> ui.Ending {
  tree = load_vocabulary(options.vocabulary.path())
  var app = App.new(Review.new(tree, load_shoots(options.pictures.path()), Decisions.new()))
  run_on_screen(edit app)
}

fn main() -> u8 {
  options = cli.read<Options>("crane") catch e { return cli.report(e) }
  ending = run(options) catch failure { return io.report(1, "crane: {failure.message}") }
  match ending {
    :quit => 0
    :interrupted => 130  // as a shell reports Ctrl-C
  }
}
