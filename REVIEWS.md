# Reviews

## 2027-01-09, at 15a1d88
I read the code, and ran the built program on a terminal of 80 by 24. I found six bugs. The first three
export a wrong keyword without a warning. I found no panic, and no fault in `p`'s own rules.

### What I tried
- `p` across shoots, on a partly settled tag, after a change, on an empty queue and with undo.
- 180 runs of 200 random keys, some with clicks and resizing. Typing ahead gave the same decisions as
  typing slowly, and undoing everything left none.
- Pictures files that were cut short, joined, badly quoted, in Latin-1 or piped in, and odd outlines.
- Four signals, Ctrl-C, Ctrl-Z and a closed terminal just after a choice, which was saved each time (after
  Ctrl-Z, only once the stopped run was ended). Damaged decisions, two runs at once, and links.
- 50,000 pictures with about 30 tags each. A move to the next tag takes 0.02 s in shoots of 500, 0.1 s in
  shoots of 5,000, and 0.6 s if they're all one shoot. Starting takes under 2 s.

### Bugs, worst first
Each uses the example's vocabulary unless it gives its own.

**1. "Tower crane, bird's-eye view" goes out as a bird.** Load this, press Enter and export.

    shoot,file,caption,tags
    A,1.jpg,Mist,"crane, heron"
    A,2.jpg,"Tower crane, bird's-eye view",crane

- Right: 2.jpg is set apart under Crane (machine), as it is with "Bird's-eye view of a tower crane".
  README.md says that a caption with "tower crane" is taken at its word, whatever else it describes. See
  also rule 3.
- Seen: nothing is set apart, and 2.jpg exports "Crane (bird); Birds; Animals; Nature". So does "A tower
  crane, birds perched on its jib". `p` gives the bird to such a picture too, in a shoot of machines.
- The reverse: a lone picture tagged "crane, excavator", with the caption "Crane, bird's-eye view of the
  building site", is set apart as the bird for "[crane bird]", and Enter chooses the bird.
- NOTES.md's detailed rules on commas and overlapping phrases allow this, so they need to change with it.

**2. Some names with parentheses hide a meaning, and the other is taken without a question.** Use this
vocabulary, and one picture tagged "crane" with the caption "A crane among the birds".

    limit: 8
    Birds
      Crane (bird) (Gruidae)
    Machinery
      Crane (machine)

- Right: the queue asks. README.md says that a subject answers to its name without the part in
  parentheses, and rule 2 says that a tag which could be two subjects waits for a choice.
- Seen: no tag is open, and the picture exports "Crane (machine); Machinery". It's the same with
  "Crane (bird (Gruidae))", "(Common) Crane" and the full-width "Crane（bird）".

**3. Two joined vocabularies are accepted if the first has no final line break.** Many editors save a file
that way, and `cat` then gives this.

    limit: 8
    Birds
      Crane (bird)limit: 3
    Machinery
      Crane (machine)

- Right: it's refused, as README.md says of a file that was joined from two.
- Seen: it loads, and "crane" is taken for the machine without a question. With Heron as the first file's
  last subject, searching for it and choosing it exports the keyword "Heronlimit: 3".

**4. Replacing the folder during a run lets a second run in, and its decisions are lost.** Shoots A and B
each have one picture tagged "crane". Start a run in `out`, and press 1. Rename `out` to `old`, and copy
that back to `out`, as restoring a backup would. Start a second run in `out`, press 2 for B, and quit. In
the first, press ←, 3 and q.

- Right: one of the runs is refused or warns, or B keeps its choice. NOTES.md says that one run uses a
  folder at a time, and rule 7 that decisions are kept.
- Seen: both exit with 0, and B's choice is gone from decisions.json.

**5. A picture can get what looks like the same keyword twice.** The vocabulary has "Heron = egret" under
Birds, and "Heron = wader" under Wetland, with a zero-width space (U+200B) after the second "Heron". A
picture is tagged "egret, wader".

- Right: the second name is refused as taken, as it is without that character. Names are unique, and no
  picture gets a duplicate keyword (rule 5).
- Seen: it exports "Heron; Heron; Birds; Wetland", with the unseen character in the second.

**6. Characters that don't show still count in a tag that's only an emoji.** The vocabulary has
"Love = ❤️" (U+2764 U+FE0F). Three pictures are tagged with U+2764 alone, with U+2764 U+FE0F, and with
U+200E before those two.

- Right: all three get Love. NOTES.md says that such characters are ignored when tags are matched.
- Seen: only the second does. The others are two separate open tags, each "not in the vocabulary".

### For the owner to decide
These follow README.md or NOTES.md, or break neither, but each can send out wrong keywords. I saw them all.

1. **Should a choice outlast a change of caption?** I chose the bird for IMG_0001.jpg of "Day 1". The next
   file had the same shoot and file name, with the caption "A tower crane" and the tags "crane,
   excavator". All tags were settled, and it went out as the bird. Now that `p` rewards keeping one folder
   for every batch, such names are likelier to come round again.
2. **Should a colon or a line break end a phrase?** "Seen from the church tower: cranes in the reeds" names
   the machine, and goes out as one in a shoot of machines. So does "Herons on the water tower" with
   "Cranes in the reeds" on the caption's next line.
3. **Should a repeated discard reach a caption that names a meaning?** After I discard "crane" in one
   shoot, `p` discards it on "A tower crane" in the next. NOTES.md has a question close to this.
4. **Should commenting out a subject move its narrower ones?** With Fish, `# Birds` and a deeper Heron
   under Animals, a heron exports "Heron; Fish; Animals", with no warning.
5. **Should cells under a blank heading be refused?** With the headings `shoot,file,caption,tags,,` the row
   `A,1.jpg,Mist,heron,trout,reeds` loses trout and reeds, with no warning. Without the two last commas in
   the headings, it's refused.
6. **Are README.md's four limits still acceptable?** "Not a sandhill crane but a gantry" goes out as a bird
   with its shoot. "goose" is taken for "Goose (iron)" beside "Geese", and "B-" for "B". A removed Birds
   comes back once it's renamed, and the export itself gives no warning.

## 2027-01-09, second review, at 4c2d574
I read the code, and ran the built program at 80 by 24 on what the review above left out. I found four
more bugs. The first two export a wrong keyword without a warning. I found no panic. The code hasn't
changed since that review, so its bugs are still open.

### What I tried
- Trees in which a meaning has narrower subjects, and choosing, changing to and repeating a subject that
  isn't one of the tag's meanings.
- Changing the vocabulary or the columns between runs, deleting the folder during one, and loading the
  export again as pictures.
- Pastes, unused keys, control characters, a picture with no tags, and undo across all three screens.
- Whether a saved choice can come back under another tag, for each character up to U+1FFFF in 11 settings.
  None can.
- Other ways of being large. With 316,000 tags in the queue, 500,000 saved pictures, or 20,000 tags on one
  picture, a key takes 0.2 s or less. With captions of 50 words and a subject's name of 15, a move takes
  0.4 s in shoots of 5,000. Many meanings for one tag are slow, which is bug 4.

### Bugs, worst first

**1. A caption with "tower crane" goes out as a bird if Tower crane is a subject of its own.** Load these,
press Enter and export.

    limit: 8
    Birds
      Crane (bird)
      Heron
      Nest
    Machinery
      Crane (machine)
        Tower crane

    shoot,file,caption,tags
    A,1.jpg,Mist,"crane, heron"
    A,2.jpg,Herons nest on a tower crane,crane

- Right: 2.jpg is set apart under Crane (machine), as it is if "tower crane" is that subject's synonym.
  README.md says that such a caption is taken at its word, whatever else it describes. See also rule 3.
- Seen: nothing is set apart, and 2.jpg exports "Crane (bird); Birds".
- NOTES.md's definition of *names* allows this, so it needs to change too.

**2. If a renamed subject's old name goes to another subject, so do the choices.** The vocabulary has
"Turkey = gobbler" under Birds. A picture has the caption "A wild gobbler" and the tag "tom". Search for
Turkey, choose it and quit. Rename the bird to "Turkey (bird)", add "Turkey" under Countries, and run again.

- Right: the tag is asked again, or there's a warning. README.md says of a renamed subject, "Where you
  chose it, you're asked again." Nobody chose the country.
- Seen: "All tags are settled", with no notice, and the picture exports "Turkey; Countries".

**3. The caption "A grey heron" is said to disagree with Heron.** Use the example's vocabulary, in which
"grey heron" is Heron's synonym. The photographer took a heron for a crane.

    shoot,file,caption,tags
    A,1.jpg,A grey heron,crane
    A,2.jpg,Mist,crane

- Right: searching for Heron and choosing it reaches both pictures. A caption that says the very subject
  that was chosen doesn't disagree with it, which is the point of rule 9.
- Seen: "1 caption disagreed and stayed out", and only "Mist" gets Heron. Enter then gives "A grey heron"
  Crane (bird). In another shoot, `p` refuses that caption: "every open picture's caption disagrees with
  Heron". Changing Crane (bird) to Heron for the shoot leaves it out too, so it goes out as a crane.
- With bug 1's vocabulary, choosing Tower crane holds back "A tower crane" in the same way.
- NOTES.md allows this by "it disagrees with every subject that isn't one of the tag's meanings", so that
  needs to change too.

**4. A tag with dozens of meanings takes seconds for each move or choice.** The vocabulary has 200
branches of 100 subjects. Some branches also have "Springfield (state N)", as a list of places would. Each
picture has the tag "springfield", 30 tags drawn from the 20,000 subjects, and a caption of 15 words that
starts with "springfield". Press → or 1.

- Right: TICKET.md says that moving through a batch of 50,000 pictures must still feel instant.
- Seen, for each key that opens such a tag:

  | Meanings | Shoots of 500 | Shoots of 5,000 |
  |-|-|-|
  | 2 | 0.03 s | 0.1 s |
  | 40 | 0.9 s | 2.5 s |
  | 100 | 4.5 s | 14 s |

### For the owner to decide
These follow README.md or NOTES.md, or break neither. I saw them all, and the first six can send out wrong
keywords without a warning.

1. **Should a picture's own tags set it apart?** In a shoot of birds, one tagged "crane, tower crane" with
   the caption "Mist" goes with the rest. It exports both Crane (bird) and Crane (machine).
2. **Should a heading that's nearly `photographer` be refused?** With "Photographer name", Ines's "Day 1"
   and Tom's become one shoot, and one Enter settles both. And if the column is added between runs, every
   decision stops applying with no notice, so a removed keyword goes out again.
3. **Should quitting warn that the export is out of date?** I exported, changed the bird to the machine
   and quit. keywords.csv still had the bird.
4. **Should a second `=`, or a `#` later in a line, be refused?** Beside "Crane (machine)", both
   "Gruidae = crane = grus" and "Crane (bird)  # Gruidae" leave "crane" to be taken for the machine without
   a question. "Heron # grey" is exported with its comment.
5. **Should other separators between tags count?** "#red #kite", "red|kite", and those words with a
   full-width comma or a lone carriage return between them, are each one tag. It's taken for Kite (bird)
   without a question, while "red, kite" asks.
6. **Should a name's part in parentheses match as plain words?** The tag "fish food" is taken for
   "Fish (food)" without a question.
7. **Should long names wrap in the list of meanings?** At 80 columns, "Saint John the Baptist Roman
   Catholic Cathedral Church (Savannah)" and the same with "(Norwich)" are two rows that read alike.
8. **Is the export for a spreadsheet or for a program?** The caption "Dawn,-5C" goes out as "Dawn,'-5C",
   though NOTES.md mentions only a ' in front of a cell. Yet the file has no byte-order mark, which the CSV
   library says that Excel needs to show a word such as "Café". I didn't try Excel.
