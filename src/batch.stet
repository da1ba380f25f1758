// The photographers' pictures, grouped into shoots, as read from a CSV file.
import csv
import ./phrase

const required_columns = ["shoot", "file", "caption", "tags"]

// Two photographers may both call a shoot "Day 1". Those are different shoots.
pub data ShootId { photographer: Text = "", name: Text }

// `text` is the tag as the photographer wrote it, and `key` is what it's compared by.
pub data Tag { text: Text, key: Text }
pub data Picture { file: Text, caption: Text, tags: List<Tag> }
pub data Shoot { id: ShootId, pictures: List<Picture> }

pub type Problem =
  | not_csv(csv.ErrorKind)
  | missing_column(Text)
  | blank(Text)
  | repeated_file
  | repeated_headings
  | no_pictures

pub data Error { line: Int, problem: Problem }

pub fn Problem.message(self) -> LogLine {
  match self {
    :not_csv(kind) => "{kind.message()}"
    :missing_column(name) => "there's no column called {name}"
    :blank(column) => "the {column} is blank"
    :repeated_file => "this shoot already has a picture with this file name"
    :repeated_headings => "this is a second row of headings, as if two files were joined"
    :no_pictures => "there are no pictures"
  }
}

pub fn ShootId.title(self) -> Text {
  phrase.tidy(if @photographer.is_empty() { @name } else { "{@name} ({@photographer})" })
}

// Decisions go by the shoot's id and the file's name, so no two pictures may share both.
pub spec fn has_unique_ids(shoots: [Shoot]) -> Bool {
  shoots.all_distinct(shoot => shoot.id)
    and every shoot in shoots { shoot.pictures.all_distinct(picture => picture.file) }
}

// Returns the shoots in the order in which they first appear. There's at least one.
pub fn parse(text: Str) -> List<Shoot> {
  claim if succeeds { has_unique_ids(result) }

  read_shoots(text) catch csv.ParseError(e) {
    fail Error { line: e.line, problem: :not_csv(e.kind) }
  }
}

fn read_shoots(text: Str) -> List<Shoot> {
  var rows = csv.named_reader(text, csv.guess_separator(text))
  rows.rename_columns(heading_key)
  for column in required_columns {
    if not rows.names.has(column) { fail Error { line: 1, problem: :missing_column(column) } }
  }

  var shoots = Map<ShootId, Shoot>(), seen = Set<(ShootId, Text)>()
  while rows.next() {
    invariant every key, shoot in shoots {
      shoot.id == key
        and shoot.pictures.all_distinct(picture => picture.file)
        and every picture in shoot.pictures { seen.has((key, picture.file)) }
    }

    // A spreadsheet may leave rows of empty cells at its end.
    if rows.row.all(cell => phrase.is_blank(cell)) { continue }
    if is_heading_row(rows.row) { fail Error { line: rows.line, problem: :repeated_headings } }

    id = ShootId { photographer: cell(rows, "photographer"), name: required_cell(rows, "shoot") }
    file = required_cell(rows, "file")
    if not seen.add((id, file)) { fail Error { line: rows.line, problem: :repeated_file } }

    caption = phrase.tidy(cell(rows, "caption"))
    picture = Picture { file, caption, tags: parse_tags(cell(rows, "tags")) }
    shoots.get_or_insert(id, Shoot { id, pictures: [] }).pictures.push(picture)
  }

  if shoots.is_empty() { fail Error { line: 2, problem: :no_pictures } }
  shoots.values()
}

fn heading_key(text: Str) -> Text { phrase.tidy(phrase.visible(text)).lower_ascii() }

fn is_heading_row(cells: [Text]) -> Bool {
  required_columns.all(column => cells.any(text => heading_key(text) == column))
}

// A column that the file doesn't have reads as blank. Saved decisions go by what this returns, so
// trimming any more would part them from their pictures.
fn cell(rows: csv.Reader, column: Str) -> Text { (rows.get(column) else "").trim() }

fn required_cell(rows: csv.Reader, column: Str) -> Text {
  text = cell(rows, column)
  if phrase.is_blank(text) { fail Error { line: rows.line, problem: :blank(column) } }
  text
}

// A tag that's given twice counts once.
fn parse_tags(list: Str) -> List<Tag> {
  var tags = List<Tag>(), seen = Set<Text>()
  for text in phrase.split_list(list) {
    key = phrase.key(text)
    if seen.add(key) { tags.push(Tag { text, key }) }
  }

  tags
}
