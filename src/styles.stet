// The few styles that the screens share. Each state also has a mark or a word, for terminals
// without color.
import unicode
import extra/tui { Run, Style }

const file_width = 24

pub const plain = Style {}
pub const strong = Style { bold: true }
pub const muted = Style { dim: true }
pub const accent = Style { color: :cyan }
pub const settled = Style { color: :green }
pub const warning = Style { color: :yellow, bold: true }

pub fn run(text: Str, style: Style = Style {}) -> Run { Run { text, style } }

// A long file name loses its start, since a shoot's files mostly differ at their ends.
pub fn short_file(name: Str) -> Text { unicode.truncate_start(name, file_width) }
