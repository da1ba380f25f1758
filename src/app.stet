// The state of the interface, and what the editor can do to it. It knows nothing about the screen.
import ./vocabulary { Vocabulary }

pub type App { pub readonly tree: Vocabulary }

pub fn App.new(take tree: Vocabulary) -> App { App { tree } }
