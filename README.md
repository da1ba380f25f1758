# Which Kind of Crane

Photographers send a stock agency captions and loose tags, in which "crane" might be a bird or a machine.
This terminal program helps the agency's editor turn those tags into keywords from its own vocabulary.

It asks about each ambiguous tag once for a whole shoot. It ranks the meanings by the shoot's other tags,
and sets apart the pictures whose captions disagree. Then it exports each picture's keywords, with the
broader subjects added and the specific ones first.

## An example
Build the program, and start it on the example's vocabulary and pictures. The last argument is a folder for
your work, which is created if it's missing.

    stet build
    tmp/main example/subjects.txt example/pictures.csv tmp/review

The first question is on the right of the screen.

    ╭ “crane” in Marsh at dawn (Ines Duarte) ────────────────╮
    │1 Crane (bird) ◂ Enter  Nature › Animals › Birds        │
    │  ■■■■■ heron, bird, nest, plumage, herons, wildlife, b…│
    │2 Crane (origami)  Leisure › Crafts › Origami           │
    │  ■···· kite                                            │
    │3 Crane (machine)  Industry › Construction › Machinery  │
    │  ····· no tag points here                              │
    │────────────────────────────────────────────────────────│
    │? 3 pictures to decide                                  │
    │  marsh-01.jpg A crane wades through the reeds          │
    │  marsh-02.jpg Two cranes and a heron at first light    │
    │  marsh-03.jpg Early mist                               │
    │! 1 picture set apart: Crane (machine)?                 │
    │  marsh-04.jpg A tower crane on the building site       │

1. Press Enter to give the bird to the first three pictures.
2. Press Enter again to give the machine to the one that's set apart.
3. Press `e` to export, and `y` to agree that the ten tags that are still open are left out.
4. Press `q` to quit, and look at that picture's row.

```
$ grep marsh-04 tmp/review/keywords.csv
"Ines Duarte","Marsh at dawn","marsh-04.jpg","A tower crane on the building site behind the marsh","Crane (machine); Sunrise; Machinery; Construction; Industry; Time of day"
```

Your decisions are saved in the folder as you go, so the same command resumes the review. If a picture's
caption has changed and now disagrees with your choice, you're asked again, and the first screen counts
those pictures.

## The keys
| Key | In the queue |
|-|-|
| ↑ ↓ | Select a group, or one picture. The next five keys act on that. |
| Enter | Accept the suggested meaning |
| 1 to 9 | Choose a meaning |
| / | Search for any subject |
| d | Discard the tag |
| r | Reopen it |
| p | Repeat the earlier answer on the tag's open pictures, whichever row is selected |
| Space | List all of the pictures, and not just three of each group |
| ← →, n | Go to the previous tag, the next, or the next open one |
| Tab | Switch to the pictures' screen and back |
| s | See and correct the whole shoot's keywords, and go back |
| u, e, q | Undo, export, quit |

If you've answered an open tag before, a line below the panels has the answer that the most pictures of
this shoot have, or of other shoots if this one has none. A tie shows nothing.

    p Earlier answer: Heron, on 2 pictures of other shoots

`p` leaves a picture open if its caption disagrees with that subject. To overrule the caption, select the
picture and choose as usual.

The pictures' screen shows one picture's keywords, and why each is there.

| Key | On the pictures' screen |
|-|-|
| ↑ ↓ | Select a picture, or a keyword |
| → or Enter, ← or Esc | Go to the picture's keywords, or back to the pictures |
| x or Delete | Remove the selected keyword, or restore it |
| a, c | Search for a subject to add, or to take the selected one's place |

The shoot's screen lists each subject, with how many pictures export it, have it over the limit and had
it removed. That's where you'd see that "turkey" was taken for the bird without a question.

| Key | On the shoot's screen |
|-|-|
| ↑ ↓, ← → | Select a subject, or another shoot |
| x, r | Remove the subject from each picture that has it, or restore it |
| a | Search for a subject, and add it to the pictures |
| c | Search for a subject to take the selected one's place |

Adding and changing leave out a picture where a caption or an earlier decision of yours speaks against
them, as NOTES.md sets out, and the notice names it. To overrule that, press a or c on the pictures'
screen.

## The files
All of the files are in UTF-8. The **vocabulary** starts with the agency's limit on keywords for one
picture. Each subject is indented below its broader one, with any synonyms after `=`. Names are unique,
and a subject also answers to its name without its parts in parentheses, wherever they stand, even nested
or full-width ones. A line that starts with `#` is a comment.

    limit: 25
    Animals = wildlife
      Birds = bird, fowl
        Crane (bird)
    Machinery
      Crane (machine) = tower crane

The **pictures** are a CSV file with these columns, and optionally `photographer`. Tags are separated
by commas or semicolons.

    shoot,file,caption,tags
    Marsh,01.jpg,A crane in the reeds,"crane, wildlife"

The **export** has the columns photographer, shoot, file, caption and keywords. A picture's keywords
look like `Crane (bird); Birds; Animals`.

## Limits
The first three kinds can send out a wrong keyword, mostly without a warning.

**In captions and tags**
- "Not" isn't understood, so the caption "Not a sandhill crane" names the bird.
- A comma, a colon or a line break doesn't end a phrase, so "From the church tower: cranes in the reeds"
  names the machine.
- A name's parentheses also match as plain words. That lets "Portland, Maine" name Portland (Maine), but
  "Crane, bird's-eye view" names the bird, and the tag "fish food" is taken for Fish (food).
- Only its caption sets a picture apart. One that's tagged "crane, tower crane" in a shoot of birds gets
  both cranes.
- Only commas, semicolons and line feeds separate tags. So "#red #kite" and "red|kite" are each one tag,
  which is taken for the red kite, and so are those words around a full-width comma.
- Irregular plurals aren't known, and a regular one changes only the last word. Give Geese the synonym
  "goose", and Birds of prey "bird of prey", or another subject with that form is taken without a question.
- The only signs that count are +, a currency sign and a # that ends a word, so "B-" is taken for "B".

**In your files**
- Files that were joined are refused, but a vocabulary slips through if the first part has no final line
  break. Its last subject then has a name such as "Heronlimit: 3", and no longer answers to its tag.
- A second `=` or a `#` later in a line is plain text. So "Crane (bird) # Gruidae" doesn't answer to "crane",
  which may then be taken for the machine.
- If you comment out a subject, its narrower ones may move under the subject on the line above.
- Two names that differ only by a character that doesn't show are different subjects, so a picture can get
  what looks like the same keyword twice.
- A heading such as "Photographer name" is ignored, so two photographers' "Day 1" become one shoot. Cells
  under a blank heading are ignored too, even if they're tags.

**Between runs**
- Decisions go by a subject's name. If you rename one, you're asked again where you chose it. It comes back
  where you removed it, and goes where you added it, and the terminal lists those pictures after you quit.
  But if another subject takes the old name, it takes the decisions too, with no notice.
- If you add the `photographer` column later, the shoots count as new ones, and their decisions stop applying.
- A file name that's used again in the same shoot keeps its choice, unless the new caption disagrees. It
  always keeps its discards, removals and additions, and a choice that an earlier version saved without a
  caption.
- Quitting doesn't warn you that keywords.csv is older than your last decision.
- A second run in the same folder is refused, unless the folder was replaced during the first, as by
  restoring a backup. Then each run overwrites the other's decisions.

**The rest**
- Accents and apostrophes count, so "cafe" isn't Café, and "st johns" isn't St John's. You're asked about them.
- Characters that don't show count in a tag that's only an emoji, so two hearts that look alike may be two tags.
- `p` repeats a discard even on a picture whose caption names a meaning, such as "A tower crane".
- A tag with dozens of meanings is slow. With 40 of them, each move takes a second or more in a shoot of 5,000.
- Long names are cut short in the list of meanings, so two that differ only at their ends may read alike.
- The export puts a ' before what a spreadsheet might run, even inside a cell, as in "Dawn,'-5C". A plain file
  name such as `-01.jpg` gets none, so a spreadsheet may show it as an error. `-01 (2).jpg` gets one, and then
  doesn't match its file.
- The export has no byte-order mark, so Excel may garble a word such as "Café".

## What's proved
The proofs start from the files as they were read, and from the phrases that were found in them. They don't
rule out a crash. NOTES.md has each rule in full.
- Apart from undo, no action changes a decision about any shoot but the current one.
- A tag is taken without asking only if it can stand for just one subject, in the singular or the plural.
- No meaning is ranked ahead of one that the shoot's clues are closer to. When the groups are made, an open
  picture is set apart just if its caption disagrees with the first meaning, by the steps in NOTES.md.
- A choice goes to just the selected pictures whose captions agree with it, or to all of them if none do.
- The earlier answer is the most common one in this shoot, or else in the others. `p` gives it to the tag's open
  pictures alone, and never gives a subject to one whose caption disagrees.
- A correction is made on just the pictures that it concerns and doesn't leave out. Adding or changing on a
  whole shoot never brings back a keyword that you removed, or settles a tag that's open or discarded.
- One undo gives every picture the decisions that it had before the last change that isn't undone.
- Starting a review forgets only the choices whose captions have changed and now disagree.
- A picture's keywords are its settled tags' subjects, your additions and those above them, less what you
  removed and what only that supported. No name is there twice. They're cut to the limit, and the specific ones
  come first and are the last to go.
- The export has a row for each picture, with the keywords from its own decisions.
- Saved decisions load as they were saved. The program writes only its folder, decisions.json and keywords.csv.

## What's only tested
Any rule that isn't listed above may be only tested. These are the gaps that matter most.
- Reading your two files is only tested, and so is bringing an earlier version's decisions up to date.
- So is matching words: which ones a subject answers to, their plurals, the phrases in a caption, and whether
  a caption has changed. "Agrees" means what the program found, which may not be what you would read there.
- In the queue, only tests check that every tag and picture that needs you is listed, which clues are
  collected, how ties are broken, and that the groups are made again after a change. The same goes for which
  meaning a picture is set apart under, and that a phrase names the nearer of two.
- On the screens, only tests check what each key does, what's shown, and where undo returns to.
- In the export, only tests check the order of keywords that are equally specific, which cells get a mark
  against formulas, and the last step that takes those marks off plain file names.
- When decisions are saved, the folder's lock, and noticing that an input would be overwritten are only tested.

The tests compare the program with a plain model of its rules, on random vocabularies, shoots and actions.
Others press random keys, stop the program by signals and a power loss, and fill its disk. One runs the built
program on 50,000 pictures and 20,000 subjects. `stet prove` checks the proofs, and `stet test --scripts` runs
the tests. AGENTS.md says where the code and the tests are.
