# Which Kind of Crane

A keyword review queue for the terminal. It maps photographers' loose tags to an agency's
vocabulary, and asks about each ambiguous tag once for a whole shoot. The meanings are ranked by the
shoot's other tags, and pictures whose captions disagree are set apart. A caption that names a
meaning, as "tower crane" does, is taken at its word, whatever else it describes.

    ╭ “crane” in Marsh at dawn (Ines Duarte) ────────────────╮
    │1 Crane (bird) ◂ Enter  Nature › Animals › Birds        │
    │  ■■■■■ heron, bird, nest, plumage, herons, wildlife, b…│
    │2 Crane (origami)  Leisure › Crafts › Origami           │
    │  ■···· kite                                            │
    │3 Crane (machine)  Industry › Construction › Machinery  │
    │  ····· no tag points here                              │
    │────────────────────────────────────────────────────────│
    │? 3 pictures to decide                                  │
    │  marsh-01.jpg A crane wades through the reeds          │
    │  marsh-02.jpg Two cranes and a heron at first light    │
    │  marsh-03.jpg Early mist                               │
    │! 1 picture set apart: Crane (machine)?                 │
    │  marsh-04.jpg A tower crane on the building site       │

## Run it

    stet build
    tmp/main example/subjects.txt example/pictures.csv tmp/review

The last argument is a folder. Decisions are saved there as you go, so the same command resumes the
review, and `e` writes keywords.csv there. If a picture's caption has changed and now disagrees with your
choice, you're asked again, and the first screen counts those pictures.

| Key | In the queue |
|-|-|
| ↑ ↓ | Select a group, or one picture. The next five keys act on that. |
| Enter | Accept the suggested meaning |
| 1 to 9 | Choose a meaning |
| / | Search for any subject |
| d | Discard the tag |
| r | Reopen it |
| p | Repeat the earlier answer on the tag's open pictures, whichever row is selected |
| Space | List all of the pictures, and not just three of each group |
| ← →, n | Go to the previous tag, the next, or the next open one |
| Tab | Switch to the pictures' keywords and back. There → selects a keyword, x removes or restores it, and c changes it. a adds one. |
| s | See and correct the whole shoot's keywords, and go back |
| u, e, q | Undo, export, quit |

If you've answered an open tag before, a line below the panels has the answer that the most pictures of
this shoot have, or of other shoots if this one has none. A tie shows nothing.

    p Earlier answer: Heron, on 2 pictures of other shoots

`p` leaves a picture open if its caption disagrees with that subject. To overrule the caption, select the
picture and choose as usual.

The shoot's screen lists each subject, with how many pictures export it, have it over the limit and had
it removed. That's where you'd see that "turkey" was taken for the bird without a question.

| Key | On the shoot's screen |
|-|-|
| ↑ ↓, ← → | Select a subject, or another shoot |
| x, r | Remove the subject from each picture that has it, or restore it |
| a | Search for a subject, and add it to the pictures |
| c | Search for a subject to take the selected one's place |

Adding and changing leave out a picture where a caption or an earlier decision of yours speaks against
them, as NOTES.md sets out, and the notice names it. To overrule that, press a or c on the pictures'
screen.

## The files
All are UTF-8. The **vocabulary** starts with the agency's limit on keywords for one picture. Each
subject is indented below its broader one, with any synonyms after `=`. Names are unique, and a
subject also answers to its name without its parts in parentheses, wherever they stand, even nested or
full-width ones. A line that starts with `#` is a comment.

    limit: 25
    Animals = wildlife
      Birds = bird, fowl
        Crane (bird)
    Machinery
      Crane (machine) = tower crane

The **pictures** are a CSV file with these columns, and optionally `photographer`. Tags are separated
by commas or semicolons.

    shoot,file,caption,tags
    Marsh,01.jpg,A crane in the reeds,"crane, wildlife"

The **export** has the columns photographer, shoot, file, caption and keywords. A picture's keywords
look like `Crane (bird); Birds; Animals`.

A file that was joined from two is refused, at its second `limit:` line or row of headings.

## Limits
- **"Not"** isn't understood, so the caption "Not a sandhill crane" names the bird.
- **Parentheses** in a name also match as plain words, so "Portland, Maine" names Portland (Maine). That
  gives way to an ordinary phrase, as in "Tower crane, bird's-eye view", but "Crane, bird's-eye view" alone
  still names the bird.
- **Irregular plurals** aren't known. A tag stands for the subjects of its regular singular and plural,
  which change only its last word. So give "Geese" the synonym "goose", and "Birds of prey" the synonym
  "bird of prey", or another subject that has that form is taken without a question.
- **Other signs** than +, a currency sign and a # that ends a word are ignored, so "B-" is taken as "B".
- **A reused file name** in the same shoot keeps its choice, unless the new caption disagrees. It keeps its
  discards, removals and additions in any case, and any choice that an earlier version saved without a caption.
- **Only its caption** sets a picture apart. Its own tags don't, even "tower crane".
- **A file name** such as `-01.jpg` goes out as it is, so a spreadsheet may show it as an error. One with
  other signs, such as `-01 (2).jpg`, still gets a ' in front, and then doesn't match its file.
- **Renaming** a subject can't be told from replacing it. Where you chose it, you're asked again. Where
  you removed it, it comes back under the new name, and where you added it, it's gone. The terminal
  lists those pictures after you quit.

## What's proved
No proof rules out a crash. And every rule below relies on three jobs that are only tested:
- **Reading your files:** the tree, the limit, the pictures, and which shoot each is in.
- **Matching words:** which words a subject answers to, with or without its parentheses, their singulars
  and plurals, which phrases a caption has, whether one has the tag in it, and whether two captions differ
  only in spacing. So "names", "mentions" and "agrees" mean what the program found in a caption, which may
  not be what you would read there.
- **The keys and the screen:** that a key calls the right action, and that the screen shows the current
  tag, selection and earlier answer.

**Decisions**
- Apart from undo, no action in the queue changes a decision about any shoot but the current tag's.
- Removing or restoring a keyword on the pictures' screen changes no other decision, and no other picture.
- A choice goes to just the selected pictures whose captions agree with it, or to all of them if none
  do. Discarding goes to all that are selected, and so does reopening a settled group. None of these
  changes another tag or a removal.
- Each undo gives every picture the decisions that it had before the last change that isn't undone.
- No two pictures share both a shoot and a file name, and each reads only its own decisions. A tag in
  the queue is marked as open just when one of the pictures listed for it is.

That the queue has every tag that needs you, and lists each picture that has it, is only tested.

**New captions**
- A subject that you give a tag, by choosing, by `p` or by a change, is recorded with the picture's caption.
- When a review starts, such a choice is forgotten just if the picture still has the tag, the subject is still
  in the vocabulary, and the caption has changed and now disagrees. Every other choice, discard, removal and
  addition is kept, and so is all that's saved about pictures that aren't in the file.

The count on the first screen, and that the tag is then open in the queue, are only tested.

**Earlier answers**
- The earlier answer is the one that the most pictures of this shoot have, or of the others if this one has
  none. A tie gives none. Its count is right, and subjects that have left the vocabulary don't count.
- `p` gives it to each open picture that's listed for the tag, unless it's a subject that the caption
  disagrees with, and changes nothing else on them. Without an earlier answer, it changes nothing.
- `p` never changes another shoot, or a picture on which the tag is settled or discarded. Nor does it
  give a subject to a picture whose caption names only other meanings, unless the caption mentions that
  subject and it's below one of them.
- All that `p` changes is one step of undo, so one undo takes back that and nothing else.

The notice, moving on to the next tag, and that a `p` that changes nothing is no step are only tested.

**Corrections**
- A correction changes no shoot but the one on the screen. It's made on just the pictures that it
  concerns and doesn't leave out, by the rules in NOTES.md, and every other keeps exactly what it had.
  On the pictures' screen it reaches the selected picture alone, and nothing leaves that out.
- Removing, restoring and adding decide no tag. An addition goes after any earlier ones, and only to a
  picture that has no settled tag or addition for that subject.
- On a picture that it reaches, a change gives the new subject to each settled tag and addition that stood
  for the old one, and to no others.
- Adding or changing on a whole shoot never brings back a keyword that you removed, or settles a tag
  that's open or discarded.
- A correction that changes anything is one step of undo, so one undo takes all of it back.

The counts on the shoot's screen, the notice and where undo returns to are only tested. So are that a
changed addition keeps its place, that a changed tag joins the queue, and that a correction that changes
nothing is no step.

**Captions and ranking**
- A phrase names one of an ambiguous tag's meanings just if it stands for that alone, or has the tag in it
  and stands only for a subject below that. The exception is one that reads parentheses as plain words, and
  overlaps an ordinary phrase that names a meaning.
- A caption agrees with a subject outside the tag's meanings that it mentions, by a phrase for that subject
  alone. If it names any meanings, the subject has to be below one of them.
- Apart from that, a caption that names any meanings agrees with those, and disagrees with every other
  subject. Any other agrees with a subject unless it scores more for another meaning.
- When the groups are made, an open picture is set apart just if its caption disagrees with the first
  meaning.
- Scores follow the levels that subjects share, as NOTES.md weighs them. Every meaning is in the
  ranking, and none is ahead of one that the shoot's clues are closer to.

Collecting a shoot's tags and additions as clues is only tested. So are adding up the captions that break
a tie, which meaning a picture is set apart under, and that the groups are made again after each change. If
a phrase's subject is below two meanings, it's proved to name one, and only tested that this is the nearer.

**Keywords and the export**
- A tag is taken without asking just if one subject answers to it as it's written, and no other answers to
  it, its singular or its plural. Any other tag gives no keyword until you choose, and then it stands for
  the subject that you chose.
- A picture's keywords are the names of its settled tags' subjects, your additions and those above them,
  less what you removed and what only that supported. Nothing else is left out unless the picture is at
  the limit.
- They never exceed the limit, and no name has a comma or a semicolon. No name is there twice, though two
  that differ only by a character that doesn't show count as different names.
- Those with nothing narrower on the picture come before all the rest, and within each kind the deeper
  ones come first. None is kept while a narrower or more specific one is cut.
- The export is a CSV file with one row for each picture, in order. A row has that picture's keywords,
  from its own decisions alone, and reads back as written apart from the marks against formulas. If a plain
  file name starts with a hyphen, that's proved of the text before such names are written again.

Writing those names again, which cells have a mark, and the order of keywords that are equally specific are
only tested.

**Files**
- Decisions count as saved only once they've been written. A file that was saved loads as the same
  decisions, and the review starts afresh only if there's no file.
- It writes nothing but its folder, decisions.json and keywords.csv.

That neither input is one of those two files is checked when it starts. The check is proved to come
first, but comparing the files is only tested. So are when saves happen, the folder's lock, the
warnings, and matching the saved choices to their tags when a review starts.

## How the rest is tested
src/model.tests is a plain version of the rules, which shares no code with the program. On random
vocabularies and shoots, the two are compared after each random choice, repeat, removal, correction,
undo and restart with other captions: the queue, the scores, the ranking, the groups, the earlier
answer, the shoot's counts, a correction's notice and the whole export. The same files are also read
with unusual spaces, and with characters that don't show.

Captions are also drawn with phrases that overlap, cross full stops and have parentheses, and are
compared with every subject of a drawn tree. Names are drawn with parentheses anywhere, and file names
with any signs. Random keys are checked against the shoot that the screen's text names. Other tests
cover long names, joined files, signals, a power loss, a full disk, two runs at once and earlier
versions' saved files. One runs the built program on 50,000 pictures and 20,000 subjects.
