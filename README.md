# Which Kind of Crane

A keyword review queue for the terminal. It maps photographers' loose tags to an agency's
vocabulary, and asks about each ambiguous tag once for a whole shoot. The meanings are ranked by the
shoot's other tags, and pictures whose captions disagree are set apart. A caption that names a
meaning, as "tower crane" does, is taken at its word, whatever else it describes.

    ╭ “crane” in Marsh at dawn (Ines Duarte) ────────────────╮
    │1 Crane (bird) ◂ Enter  Nature › Animals › Birds        │
    │  ■■■■■ heron, bird, nest, plumage, herons, wildlife, b…│
    │2 Crane (origami)  Leisure › Crafts › Origami           │
    │  ■···· kite                                            │
    │3 Crane (machine)  Industry › Construction › Machinery  │
    │  ····· no tag points here                              │
    │────────────────────────────────────────────────────────│
    │? 3 pictures to decide                                  │
    │  marsh-01.jpg A crane wades through the reeds          │
    │  marsh-02.jpg Two cranes and a heron at first light    │
    │  marsh-03.jpg Early mist                               │
    │! 1 picture set apart: Crane (machine)?                 │
    │  marsh-04.jpg A tower crane on the building site       │

## Run it

    stet build
    tmp/main example/subjects.txt example/pictures.csv tmp/review

The last argument is a folder. Decisions are saved there as you go, so the same command resumes the
review, and `e` writes keywords.csv there.

| Key | In the queue |
|-|-|
| ↑ ↓ | Select a group, or one picture. The next five keys act on that. |
| Enter | Accept the suggested meaning |
| 1 to 9 | Choose a meaning |
| / | Search for any subject |
| d | Discard the tag |
| r | Reopen it |
| Space | List all of the pictures, and not just three of each group |
| ← →, n | Go to the previous tag, the next, or the next open one |
| Tab | Switch to the pictures' keywords and back. There → selects a keyword, and x removes or restores it. |
| u, e, q | Undo, export, quit |

## The files
All are UTF-8. The **vocabulary** starts with the agency's limit on keywords for one picture. Each
subject is indented below its broader one, with any synonyms after `=`. Names are unique, and a
subject also answers to its name without the part in parentheses. A line that starts with `#` is a
comment.

    limit: 25
    Animals = wildlife
      Birds = bird, fowl
        Crane (bird)
    Machinery
      Crane (machine) = tower crane

The **pictures** are a CSV file with these columns, and optionally `photographer`. Tags are separated
by commas or semicolons.

    shoot,file,caption,tags
    Marsh,01.jpg,A crane in the reeds,"crane, wildlife"

The **export** has the columns photographer, shoot, file, caption and keywords. A picture's keywords
look like `Crane (bird); Birds; Animals`.

## What's proved
- Recording a choice, a removal or an undo for one shoot changes no decision about another.
- A tag with several meanings, or none, gives no keyword until you choose one, and then it stands for
  the one that you chose.
- A picture's keywords are its settled tags' subjects and those above them, less what you removed and
  what only that supported. Nothing else is left out unless the picture is at the limit.
- A picture's keywords have no name twice, and never exceed the limit.
- No keyword comes ahead of a narrower one, or is kept while a narrower one is cut. Those with nothing
  narrower on the picture come before all the rest.
- Given the phrases found in a caption, one that names any of an ambiguous tag's meanings agrees with
  those, and disagrees with every other subject. Any other caption goes by its scores.
- A choice holds back just the selected pictures whose captions disagree with it, unless all of them
  do. Finding a caption's phrases and scoring them are only tested.

## What's only tested
Reading the files, matching words to subjects, scoring and ranking, which group a picture is listed
in, which pictures a key acts on, looking up a picture's decisions, what undo restores, the screens,
saving and writing the CSV. The tests cover signals, a power loss, a full disk, two runs at once,
random captions and random keys. One runs the built program on 50,000 pictures and 20,000 subjects.
