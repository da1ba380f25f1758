// The state of the interface, and what the editor can do to it. It knows nothing about the screen.
import ./batch { Shoot }
import ./vocabulary { Vocabulary }

pub type App { pub readonly tree: Vocabulary, pub readonly shoots: List<Shoot> }

pub fn App.new(take tree: Vocabulary, take shoots: List<Shoot>) -> App { App { tree, shoots } }
