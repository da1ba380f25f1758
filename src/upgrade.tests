// The decisions that earlier versions saved still apply.
import server/scenarios { read_file, write_file }
import ./fixtures { decide, rows_in, shoots_of }
import ./machine { export_file, keywords_after, press, quit, screen, start }
import ./main { with_machine }

// This is written out, since a round trip wouldn't notice a change in how tags are keyed.
const saved_earlier = `{"by_picture":[`
  + `[{"shoot":{"photographer":"Ann","name":"Day 1"},"file":"1.jpg"},`
  + `{"choices":{"crane":{"meaning":"Crane (bird)"},"hard hat":"discarded"},"removed":["Animals"]}],`
  + `[{"shoot":{"photographer":"Cy","name":"Day 1"},"file":"1.jpg"},`
  + `{"choices":{"kite":{"meaning":"Kite (toy)"}},"removed":[]}]]}`

test "decisions that an earlier version saved go to their own shoots' pictures" with scenarios {
  with_machine(() => {
    write_file("work/decisions.json", saved_earlier)
    write_file(
      "pictures.csv",
      """
        photographer,shoot,file,caption,tags
        Ann,Day 1,1.jpg,,CRANE; Hard-Hat
        Ann,Day 1,2.jpg,,crane
        Bo,Day 1,1.jpg,,crane; hard hat
        """,
    )

    process = start("2 of 3 tags open")
    press(process, "ey", "Exported 3 pictures")
    expect rows_in(export_file() else "") == [
      ["Ann", "Day 1", "1.jpg", "", "Crane (bird); Birds; Nature"],
      ["Ann", "Day 1", "2.jpg", "", ""],
      ["Bo", "Day 1", "1.jpg", "", "Hard hat; Construction; Industry"],
    ]

    // A later save keeps the decision about a picture that isn't in the file.
    press(process, "d", "1 of 3 tags open")
    quit(process)
    expect read_file("work/decisions.json") is some(saved) and saved.contains("Kite (toy)")
  })
}

test "a choice that was saved with a character that doesn't show still applies" with scenarios {
  with_machine(() => {
    saved = saved_earlier.replace(`"crane"`, `"\u200ecrane"`).replace("hard hat", `hard hat \ufe0f`)
    write_file("work/decisions.json", saved)
    write_file(
      "pictures.csv",
      "photographer,shoot,file,caption,tags\nAnn,Day 1,1.jpg,,\u{200e}Crane; hard hat ⛑\u{fe0f}",
    )

    process = start("All tags are settled")
    expect keywords_after(process, "e") == ["Crane (bird); Birds; Nature"]
    expect screen(process).contains("Exported 1 picture")
    quit(process)
  })
}

test "a choice under a tag's current key is kept, ahead of one under an older key" (tag: Text) {
  var decided = Decisions.new()
  shoots = shoots_of("Marsh,1.jpg,,")
  decide(edit decided, shoots[0], [0], :choose(phrase.key(tag), :meaning("Heron")))
  current = decided
  if not phrase.words(tag).is_empty() {
    decide(edit decided, shoots[0], [0], :choose("\u{200e}{phrase.key(tag)}", :discarded))
  }

  decided.upgrade(shoots)
  expect decided == current
}

const signed_subjects = "limit: 9\n$100 bill\n€100 bill\nC\nC#\nMusic"

// Before signs counted, "€100 bill" was given a subject and "C#" was discarded, on pictures 1
// and 2.
fn save_without_signs() {
  choices = `{"100 bill":{"meaning":"Music"},"c":"discarded"}`
  records = ["1", "2"].map(file => {
    `[{"shoot":{"name":"A"},"file":"` + file + `"},{"choices":` + choices + `,"removed":[]}]`
  })

  write_file("subjects.txt", signed_subjects)
  write_file("work/decisions.json", `{"by_picture":[` + records.join(",") + "]}")
}

// Returns the keywords that a run exports for these rows. It also discards a tag of a shoot of its
// own, so that the decisions are saved again.
fn keywords_from_run(run_name: Str, rows: Str) -> List<Text> {
  write_file("pictures.csv", "shoot,file,caption,tags\n{run_name},1,,moody\n{rows}")
  process = start("“moody” in {run_name}")
  keywords = keywords_after(process, "de")
  quit(process)
  keywords[1..]
}

test "choices that were saved before signs counted still apply, even shared ones" with scenarios {
  tags = each("€100 bill; C#", "100 € bill; #C#", "$100 bill; €100 bill; C; C#", "100 bill; C")
  with_machine(() => {
    save_without_signs()
    for run_name in ["First", "Second"] {
      expect keywords_from_run(run_name, "A,1,,{tags}") == ["Music"]
    }
  })
}

test "they wait for a picture or a tag that isn't in the file at first" with scenarios {
  with_machine(() => {
    save_without_signs()
    expect keywords_from_run("First", "A,1,,€100 bill") == ["Music"]
    expect keywords_from_run("Second", "A,1,,€100 bill; C#\nA,2,,€100 bill; C#")
      == ["Music", "Music"]
  })
}

test "a choice that's made for C now never goes to C#" with scenarios {
  tags = each("C#", "C; C#")
  with_machine(() => {
    write_file("subjects.txt", "limit: 9\nC#")
    write_file("pictures.csv", "shoot,file,caption,tags\nA,1,,C")
    process = start("1 of 1 tag open")
    press(process, "d", "All tags are settled")
    quit(process)
    expect keywords_from_run("Second", "A,1,,{tags}") == ["C#"]
  })
}
