// Reads a vocabulary from an indented outline, whose first line is the agency's limit:
//
//     limit: 25
//     Animals
//       Birds = bird, fowl
//         Crane (bird)
import unicode
import ./phrase
import ./vocabulary { Limit, SubjectId, Vocabulary }

const limit_prefix = "limit:"

pub table Problem   | message: LogLine {
  no_limit          | "expected the agency's limit, such as `limit: 25`, which is at least 1"
  repeated_limit    | "this is a second limit, as if two files were joined"
  no_subjects       | "expected at least one subject"
  bad_indent        | "the indentation doesn't line up with any subject above"
  no_name           | "a subject needs a name"
  separator_in_name | "a name can't have a comma or a semicolon, which separate keywords"
  name_taken        | "another subject has this name; tell them apart as in `Crane (bird)`"
}

pub data Error { line: Int, problem: Problem }

// A subject that later lines may still be nested under.
type Branch { indent: Text, id: SubjectId }

// A name that had a separator would be exported as two keywords, which might repeat another or
// exceed the limit.
spec fn has_no_separators(tree: Vocabulary) -> Bool {
  every subject in tree.subjects { not subject.name.has(',') and not subject.name.has(';') }
}

pub fn parse(text: Str) -> Vocabulary {
  claim if succeeds { has_no_separators(result) }

  var lines = List<(Int, Str)>()
  for index, line in text.lines() {
    content = phrase.tidy(phrase.visible(line))
    if not content.is_empty() and not content.starts_with("#") { lines.push((index + 1, line)) }
  }

  (limit_number, limit_line) = lines.first() else fail Error { line: 1, problem: :no_limit }
  limit = parse_limit(phrase.visible(limit_line))
    else fail Error { line: limit_number, problem: :no_limit }
  if lines.size == 1 { fail Error { line: limit_number + 1, problem: :no_subjects } }

  var tree = Vocabulary.new(limit), branches = List<Branch>()
  for (number, line) in lines[1..] {
    add_line(edit tree, edit branches, line) catch problem { fail Error { line: number, problem } }
  }

  tree
}

fn parse_limit(line: Str) -> Limit? {
  number = try unicode.trim(line).strip_prefix(limit_prefix)
  Limit.of(try unicode.trim(number).to_int())
}

fn add_line(edit tree: Vocabulary, edit branches: List<Branch>, line: Str) {
  (margin, rest) =
    unicode.split_prefix_where(line, char => char.is_space() or unicode.is_default_ignorable(char))
  if phrase.visible(rest).starts_with(limit_prefix) { fail Problem.repeated_limit }

  indent = phrase.visible(margin)
  close_branches(edit branches, indent)

  (heading, synonyms) = rest.cut('=')
  name = phrase.tidy(heading)
  if name.is_empty() { fail Problem.no_name }
  if name.has(',') or name.has(';') { fail Problem.separator_in_name }

  id = tree.add(name, branches.last()?.id, phrase.split_list(synonyms else "")) catch _ {
    fail Problem.name_taken
  }

  branches.push(Branch { indent, id })
}

// Leaves just the branches above a line. Indentation is compared as text, so that a mix of tabs and
// spaces, or of kinds of space, is refused, and doesn't put a subject under the wrong parent.
fn close_branches(edit branches: List<Branch>, indent: Str) {
  if branches.find_where(branch => branch.indent == indent) is some(sibling) {
    branches.truncate(sibling)
  } else if branches.last() is some(parent) and not indent.starts_with(parent.indent) {
    fail Problem.bad_indent
  }
}
