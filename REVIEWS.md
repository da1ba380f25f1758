# Reviews

## 2027-01-09, at 15a1d88
I read the code, and ran the built program on a terminal of 80 by 24. I found six bugs. The first three
export a wrong keyword without a warning. I found no panic, and no fault in `p`'s own rules.

### What I tried
- `p` across shoots, on a partly settled tag, after a change, on an empty queue and with undo.
- 180 runs of 200 random keys, some with clicks and resizing. Typing ahead gave the same decisions as
  typing slowly, and undoing everything left none.
- Pictures files that were cut short, joined, badly quoted, in Latin-1 or piped in, and odd outlines.
- Four signals, Ctrl-C, Ctrl-Z and a closed terminal just after a choice, which was saved each time (after
  Ctrl-Z, only once the stopped run was ended). Damaged decisions, two runs at once, and links.
- 50,000 pictures with about 30 tags each. A move to the next tag takes 0.02 s in shoots of 500, 0.1 s in
  shoots of 5,000, and 0.6 s if they're all one shoot. Starting takes under 2 s.

### Bugs, worst first
Each uses the example's vocabulary unless it gives its own.

**1. "Tower crane, bird's-eye view" goes out as a bird.** Load this, press Enter and export.

    shoot,file,caption,tags
    A,1.jpg,Mist,"crane, heron"
    A,2.jpg,"Tower crane, bird's-eye view",crane

- Right: 2.jpg is set apart under Crane (machine), as it is with "Bird's-eye view of a tower crane".
  README.md says that a caption with "tower crane" is taken at its word, whatever else it describes. See
  also rule 3.
- Seen: nothing is set apart, and 2.jpg exports "Crane (bird); Birds; Animals; Nature". So does "A tower
  crane, birds perched on its jib". `p` gives the bird to such a picture too, in a shoot of machines.
- The reverse: a lone picture tagged "crane, excavator", with the caption "Crane, bird's-eye view of the
  building site", is set apart as the bird for "[crane bird]", and Enter chooses the bird.
- NOTES.md's detailed rules on commas and overlapping phrases allow this, so they need to change with it.

**2. Some names with parentheses hide a meaning, and the other is taken without a question.** Use this
vocabulary, and one picture tagged "crane" with the caption "A crane among the birds".

    limit: 8
    Birds
      Crane (bird) (Gruidae)
    Machinery
      Crane (machine)

- Right: the queue asks. README.md says that a subject answers to its name without the part in
  parentheses, and rule 2 says that a tag which could be two subjects waits for a choice.
- Seen: no tag is open, and the picture exports "Crane (machine); Machinery". It's the same with
  "Crane (bird (Gruidae))", "(Common) Crane" and the full-width "Crane（bird）".

**3. Two joined vocabularies are accepted if the first has no final line break.** Many editors save a file
that way, and `cat` then gives this.

    limit: 8
    Birds
      Crane (bird)limit: 3
    Machinery
      Crane (machine)

- Right: it's refused, as README.md says of a file that was joined from two.
- Seen: it loads, and "crane" is taken for the machine without a question. With Heron as the first file's
  last subject, searching for it and choosing it exports the keyword "Heronlimit: 3".

**4. Replacing the folder during a run lets a second run in, and its decisions are lost.** Shoots A and B
each have one picture tagged "crane". Start a run in `out`, and press 1. Rename `out` to `old`, and copy
that back to `out`, as restoring a backup would. Start a second run in `out`, press 2 for B, and quit. In
the first, press ←, 3 and q.

- Right: one of the runs is refused or warns, or B keeps its choice. NOTES.md says that one run uses a
  folder at a time, and rule 7 that decisions are kept.
- Seen: both exit with 0, and B's choice is gone from decisions.json.

**5. A picture can get what looks like the same keyword twice.** The vocabulary has "Heron = egret" under
Birds, and "Heron = wader" under Wetland, with a zero-width space (U+200B) after the second "Heron". A
picture is tagged "egret, wader".

- Right: the second name is refused as taken, as it is without that character. Names are unique, and no
  picture gets a duplicate keyword (rule 5).
- Seen: it exports "Heron; Heron; Birds; Wetland", with the unseen character in the second.

**6. Characters that don't show still count in a tag that's only an emoji.** The vocabulary has
"Love = ❤️" (U+2764 U+FE0F). Three pictures are tagged with U+2764 alone, with U+2764 U+FE0F, and with
U+200E before those two.

- Right: all three get Love. NOTES.md says that such characters are ignored when tags are matched.
- Seen: only the second does. The others are two separate open tags, each "not in the vocabulary".

### For the owner to decide
These follow README.md or NOTES.md, or break neither, but each can send out wrong keywords. I saw them all.

1. **Should a choice outlast a change of caption?** I chose the bird for IMG_0001.jpg of "Day 1". The next
   file had the same shoot and file name, with the caption "A tower crane" and the tags "crane,
   excavator". All tags were settled, and it went out as the bird. Now that `p` rewards keeping one folder
   for every batch, such names are likelier to come round again.
2. **Should a colon or a line break end a phrase?** "Seen from the church tower: cranes in the reeds" names
   the machine, and goes out as one in a shoot of machines. So does "Herons on the water tower" with
   "Cranes in the reeds" on the caption's next line.
3. **Should a repeated discard reach a caption that names a meaning?** After I discard "crane" in one
   shoot, `p` discards it on "A tower crane" in the next. NOTES.md has a question close to this.
4. **Should commenting out a subject move its narrower ones?** With Fish, `# Birds` and a deeper Heron
   under Animals, a heron exports "Heron; Fish; Animals", with no warning.
5. **Should cells under a blank heading be refused?** With the headings `shoot,file,caption,tags,,` the row
   `A,1.jpg,Mist,heron,trout,reeds` loses trout and reeds, with no warning. Without the two last commas in
   the headings, it's refused.
6. **Are README.md's four limits still acceptable?** "Not a sandhill crane but a gantry" goes out as a bird
   with its shoot. "goose" is taken for "Goose (iron)" beside "Geese", and "B-" for "B". A removed Birds
   comes back once it's renamed, and the export itself gives no warning.
