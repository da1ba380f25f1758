# Notes

## Open questions about the spec
- **If one meaning is below another, which does a phrase name?** With New York (city) under New York
  (state), we take "New York City" and "New York subway" to name just the city. If they named the state
  too, choosing it would sweep along pictures that are set apart today, against rule 3.
- **Should a new caption reopen a choice for a tag that the picture no longer has?** There's no tag to
  ask about, so we keep the choice, and check it when the tag comes back. Until then it gives no keyword,
  but still counts as an earlier answer.

## Rules that must always hold
1. A choice for one shoot never settles another.
2. A tag that could be two subjects, in the singular or the plural, becomes a keyword only when I choose.
3. A picture whose caption disagrees isn't swept along with the rest of its shoot.
4. Removing a keyword removes only the broader subjects that nothing else supports.
5. No picture gets a duplicate keyword, or more than the agency's limit.
6. Specific terms come ahead of general ones, and are the last to be cut.
7. A choice never outlasts a new caption that disagrees with it, unless an earlier version saved it. Every
   other decision is still there when I come back, and my input files are never changed.
8. A picture whose caption names other meanings, and not the one I choose, gets my choice only when I
   overrule it. A subject that it mentions below one of those meanings isn't another.
9. A picture whose caption names the meaning I choose is never held back from that choice.
10. A correction never changes another shoot, or a picture that it leaves out.
11. One undo gives every picture exactly what it had before the correction.
12. `p` never changes a picture on which the tag is already settled or discarded.
13. One undo takes back all that `p` did, and nothing else.

## Other rules
- Tags match whatever their case, punctuation and symbols, apart from the signs below. One that has
  nothing else, such as an emoji, stands for itself. A tag with no meaning joins the queue, after its
  shoot's ambiguous tags.
- A +, a currency sign and a # that ends a word belong to the word. A # that a letter or a digit follows,
  as in "#crane#heron", doesn't. A choice that was saved before these signs counted still applies, to
  every tag of its picture that shared it.
- Characters that don't show, such as a soft hyphen, are ignored when tags, captions, synonyms and
  headings are matched. Choices that were saved with them still apply.
- Any kind of space may indent a subject, but its indentation has to begin with its parent's.
- A word or phrase, in a tag or a caption, stands for every subject that answers to it or to its regular
  English singular or plural. A tag is taken without asking only if it stands for one subject, and the
  vocabulary has it in that form.
- A name that ends in a part in parentheses also answers without just that part. A part between two letters
  may be inside a word or between two, so "Salt(sea)water" answers to "saltwater" and to "salt water". A
  parenthesis that has no partner is only punctuation.
- A shoot is its exact name and its photographer. A file name may appear once in a shoot.
- At 80 by 24, every screen shows its keys, and the current shoot's whole name and its photographer,
  when together they take up to 120 columns.
- Two subjects are as close as the number of levels that they share from the top of the tree. Each
  tag of the shoot counts once for each picture that has it, and for half while it's ambiguous.
  Discarded tags and removed keywords don't count, and nor does a word that may itself be two of the
  meanings.
- Captions rank the meanings only when the tags tie. If they tie too, the meanings are in the
  vocabulary's order, and Enter chooses nothing.
- A caption is scored from the left, taking the longest phrase each time, and one that's repeated counts
  once. "Not" isn't understood. A caption never settles a tag or adds a keyword.
- No phrase of a caption runs across a full stop, question mark, exclamation mark or semicolon, unless
  the vocabulary spells that phrase, or its singular or plural, with one of them in that place. Any of
  them may stand for another, and an ellipsis counts as a full stop. A comma doesn't end a phrase.
- For a tag with two or more meanings, a caption *names* one if it has a phrase that stands for that
  subject and for no other in the vocabulary, such as "tower crane". It then agrees with every meaning
  that it names, and disagrees with every other subject, whatever else it says. An ordinary phrase can name
  a meaning even if another overlaps it, unless it lies wholly inside a longer one.
- A phrase also names a meaning if it stands only for a subject below that, and has the tag among its
  words, in the singular or the plural. Other narrower subjects only score.
- A phrase that matches only by reading the parentheses of a name or a synonym as plain words, as "crane
  bird" does, names nothing where it overlaps an ordinary phrase that names a meaning. That holds however
  the caption punctuates it, and it still scores.
- A caption that names none disagrees with a subject if its words are closer to another meaning. If
  they favor any meaning, it disagrees with every subject that isn't one of the tag's meanings.
- There's one exception to those rules. A caption agrees with a subject outside the tag's meanings if it
  *mentions* it, by a phrase for that subject alone that isn't wholly inside a longer one. If the caption
  names any meanings, the subject has to be below one of them.
- A caption that disagrees with the first meaning is set apart. It goes under the meaning that its
  words are closest to, among those that it names if there are any, and then the one that's higher on
  the screen. The words shown beside it include the phrase that names that meaning.
- A choice leaves out the selected pictures whose captions disagree with it. To overrule those,
  select only them and choose again. Discarding leaves none of the selected pictures out.
- Reopening forgets the decision. If the tag would now be taken without asking, it is, and the notice
  names its subject.
- Decisions belong to pictures, so one that's added to a shoot later is asked about. Decisions about
  pictures that aren't in the file are kept.
- A decision about a subject that has left the vocabulary doesn't apply, and its tag is open again.
  The first screen counts such subjects and names those that fit. All of them are on the terminal after
  I quit, each with the shoot, any photographer and the file of every loaded picture that it was removed
  from or added to. A subject that's renamed counts as having left, so its removals and additions don't
  apply to the new name.
- A removed keyword stays off its picture until it's restored, even if a later choice would add it.
- A broader subject may be removed while a narrower one supports it. Only that keyword goes, and the
  subjects above it stay.
- A keyword counts as general if the picture has a narrower one, and as specific if it doesn't,
  however shallow it is. Within each kind, deeper subjects come first.
- Keywords that are equally specific keep the photographer's order, then that of my additions, and then
  come those that are only there as broader subjects. A removal makes room for one that was over the
  limit.
- Decisions are saved about 200 ms after they're made, and on leaving. If the last save fails, the
  text of decisions.json is printed, and the exit code is 1. Undo reaches back only to this run's start.
- One run uses a folder at a time. A damaged decisions.json is refused, and isn't replaced.
- I may export before the queue is finished, after a warning. Open tags are left out, and never
  guessed.
- The export lists the pictures shoot by shoot, and replaces the last one. A cell that a spreadsheet
  would run as a formula gets a ' in front, except a file name that has only letters, digits, spaces,
  dots, hyphens and underscores, in any script. A file name is read without any spaces around it. A
  caption goes out on one line, with single spaces.
- The file formats are the ones that README.md defines.
- A second line that begins with `limit:` is refused, and so is a second row of headings. That's a row
  with the cells shoot, file, caption and tags, in any order, matched as headings are.
- A subject's name can't have a comma or a semicolon.

### Corrections
A correction removes, restores, adds or changes a subject on the shoot's screen, or adds or changes one
on the pictures' screen. It isn't a choice, so rule 9 doesn't apply to it. A picture *has* a subject if
that's exported or over the limit.
- The shoot's screen opens on the current shoot, or the first if there's none, and goes back to the place
  that I left. It lists each subject that the shoot's pictures have or have had removed, in the
  vocabulary's order.
- Removing reaches each picture of the shoot that has the subject, and restoring each that it was
  removed from.
- An addition counts as one more settled tag, after the photographer's and any earlier additions. It's a
  clue for ranking, and never settles an open tag.
- A picture that already has the subject from a settled tag or an addition gets no second one, and
  doesn't count as left out.
- Adding leaves out a picture that the subject was removed from. It also leaves out one with a tag that
  has that meaning and another, if I discarded that tag or chose another subject, or if it's open and
  the caption disagrees.
- A change reaches the pictures that have the old subject. Each settled tag and addition that stands for
  it comes to stand for the new one, in the same place. Two additions that become the same count once, in
  the earlier place.
- A subject that's only there as a broader one, or that's removed, can't be changed. The notice says so
  in place of the search.
- Changing leaves out a picture that the new subject was removed from, or whose caption disagrees with it
  for a tag that would change, even if that's every picture. It doesn't heed the picture's other tags.
- A changed tag that was taken without asking joins the queue at once, as settled, and undoing the change
  takes it out again. If I reopen it, it stays listed until I quit.
- A correction of one picture overrules every reason for leaving it out, and restores the new subject.
- The search for a subject to add or change to lists nothing until I type.
- The notice counts the pictures that changed, any where the limit now cuts a keyword that was going out,
  and any that were left out. It names those that were left out, as space allows.
- Each correction is one step of undo, which returns to where I made it. One that changes nothing is no
  step.
- Corrections are saved and belong to pictures, so one that joins the shoot later has none.

### New captions
- When a review starts, a subject that I gave a tag, by choosing, by `p` or by a change, is reopened if the
  picture's caption has changed since then, and now disagrees with it. The first screen counts those
  pictures. Discards, removals and additions stay.
- Each choice goes by the caption that it was made under, so one that overruled a caption stays while that
  caption does.
- A change of spacing alone is no change, and nor is one of characters that don't show. A space that splits
  a word or joins two is a change, and so is one of case or punctuation.
- A choice that was saved without its caption, by an earlier version, applies whatever the caption, until I
  choose again.
- The reopening is saved, and is no step of undo. The choice doesn't come back with the old caption.

### Earlier answers
An *answer* is a subject that I gave a tag, by choosing or by changing, or a discard.
- A tag's earlier answer is the one that the most pictures of this shoot have for it. If none of them has
  one, it's the one that the most pictures of all shoots have. A tie for the most means that there's none,
  so other shoots don't break a tie in this one.
- Saved answers count, even for pictures that are no longer in the file or no longer have the tag. Tags
  taken without asking don't count, and nor do subjects that have left the vocabulary.
- An answer that was saved before signs counted, and whose tag hasn't been loaded since, counts for the
  tag without its signs.
- While the current tag has an open picture, the queue shows any earlier answer, the key `p`, the count
  that won, and whether that's from this shoot or from others. This fits at 80 by 24.
- `p` gives the earlier answer to the tag's open pictures in this shoot, whichever row is selected. A
  subject leaves out those whose captions disagree with it, even if that's all of them, and the first of
  their groups is selected. A discard reaches those that are set apart too.
- The notice names the answer, and counts the pictures that got it and any that stayed out.
- `p` is one step of undo. When it changes nothing, the notice says why, and it's no step.
