# Notes
These are the program's rules, in the editor's words. SPEC.md has the brief, and README.md has the keys,
the file formats and the limits.

## Rules that must always hold
1. A choice or a correction for one shoot never changes another, or a picture that it leaves out.
2. A tag that could be two subjects, in the singular or the plural, becomes a keyword only when I choose.
3. A picture whose caption disagrees with my choice gets it only when I overrule the caption. One whose
   caption agrees is never held back from it.
4. Removing a keyword removes only the broader subjects that nothing else supports.
5. No picture gets a duplicate keyword, or more than the agency's limit.
6. Specific terms come ahead of general ones, and are the last to be cut.
7. A choice never outlasts a new caption that disagrees with it, unless an earlier version saved it without
   its caption. Every other decision is still there when I come back.
8. My input files are never changed.
9. `p` never changes a picture on which the tag is already settled or discarded.
10. One undo takes back all that one choice, `p` or correction did, and nothing else.

## Other rules

### Matching words
- Words match whatever their case, punctuation and symbols, apart from README.md's signs. A # that a letter
  or a digit follows, as in "#crane#heron", isn't part of a word.
- Characters that don't show, such as a soft hyphen, are ignored when words and headings are matched. They
  count in a tag that has no words, such as an emoji, which stands for itself. They also make two subjects'
  names different, and so their keywords.
- A word or phrase, in a tag or a caption, stands for every subject that answers to it or to its regular
  English singular or plural. A tag is taken without asking only if it stands for one subject, and the
  vocabulary has it in that form.
- A name that ends in ")" also answers to what's before its last "(". A part in parentheses between two
  letters may be inside a word or between two, so "Salt(sea)water" answers to "saltwater" and to "salt
  water". A parenthesis that has no partner is only punctuation.
- No phrase of a caption runs across a full stop, question mark, exclamation mark or semicolon, unless
  the vocabulary spells that phrase, or its singular or plural, with one of them in that place. Any of
  them may stand for another, and an ellipsis counts as a full stop.

### Ranking
- A tag with no meaning joins the queue, after its shoot's ambiguous tags.
- Two subjects are as close as the number of levels that they share from the top of the tree. Each
  tag of the shoot counts once for each picture that has it, and for half while it's ambiguous.
  Discarded tags and removed keywords don't count, and nor does a word that may itself be two of the
  meanings.
- A caption is scored in the same way, from the left, taking the longest phrase each time. A phrase that's
  repeated counts once.
- Captions rank the meanings only when the tags tie. If they tie too, the meanings are in the
  vocabulary's order, and Enter chooses nothing.

### When a caption agrees
A caption *mentions* a subject if it has a phrase that stands for that subject alone, and isn't wholly
inside a longer phrase.

If a tag has two or more meanings, such a phrase *names* one of them:
- if it stands for that meaning, as "tower crane" does for Crane (machine), or
- if it stands for a subject below that meaning, and has the tag among its words, in the singular or the
  plural.

Where one meaning is below another, a phrase names only the nearer. So with New York (city) under New York
(state), "New York City" and "New York subway" name just the city. A phrase that matches only by reading
the parentheses of a name or a synonym as plain words, as "crane bird" does, names nothing where it
overlaps an ordinary phrase that names a meaning, however the caption punctuates it.

The first of these that applies says whether a caption agrees with taking a tag for a subject.
1. If the subject isn't one of the tag's meanings, and the caption mentions it, the caption agrees. If it
   names any meanings, though, the subject has to be below one of them.
2. If the caption names any meanings, it agrees with those, and with no other subject.
3. Otherwise it agrees, unless it scores more for another meaning. A subject that isn't one of the tag's
   meanings scores nothing.

### Choosing
- A caption never settles a tag or adds a keyword.
- A picture whose caption disagrees with the first meaning is set apart. It goes under the meaning that its
  words are closest to, among those that it names if there are any, and then the one that's higher on
  the screen. The words shown beside it include the phrase that names that meaning.
- I overrule captions by selecting only pictures whose captions disagree, and choosing. Discarding reaches
  every selected picture.
- Reopening forgets the decision. If the tag would now be taken without asking, it is, and the notice
  names its subject.

### Earlier answers
An *answer* is a subject that I gave a tag, by choosing or by changing, or a discard.
- Other shoots' answers don't break a tie in this one.
- Saved answers count, even for pictures that are no longer in the file or no longer have the tag. Tags
  taken without asking don't count, and nor do subjects that have left the vocabulary.
- The earlier answer is shown only while the current tag has an open picture.
- `p` never overrules a caption, even if every open picture's disagrees. The first group that it leaves out
  is then selected. A repeated discard reaches the pictures that are set apart too.
- The notice names the answer, and counts the pictures that got it and any that stayed out. When `p`
  changes nothing, the notice says why, and it's no step of undo.

### Keywords
- A keyword counts as general if the picture has a narrower one, and as specific if it doesn't,
  however shallow it is. Within each kind, deeper subjects come first.
- Keywords that are equally specific keep the photographer's order, then that of my additions, and then
  come those that are only there as broader subjects.
- A removed keyword stays off its picture until it's restored, even if a later choice would add it. It
  makes room for one that was over the limit.
- A broader subject may be removed while a narrower one supports it. Only that keyword goes, and the
  subjects above it stay.

### Corrections
A correction removes, restores, adds or changes a subject, on a whole shoot or on one picture. It isn't a
choice, so rule 3 doesn't apply to it. A picture *has* a subject if that's exported or over the limit.
- The shoot's screen opens on the current shoot, or the first if there's none, and goes back to the place
  that I left. It lists each subject that the shoot's pictures have or have had removed, in the
  vocabulary's order.
- An addition counts as one more settled tag, after the photographer's and any earlier additions. It's a
  clue for ranking, and never settles an open tag.
- A picture that already has the subject from a settled tag or an addition gets no second one, and
  doesn't count as left out.
- Adding leaves out a picture that the subject was removed from. It also leaves out one with a tag that
  has that meaning and another, if I discarded that tag or chose another subject, or if it's open and
  the caption disagrees.
- A change reaches the pictures that have the old subject. Each settled tag and addition that stands for
  it comes to stand for the new one, in the same place. Two additions that become the same count once, in
  the earlier place.
- A subject that's only there as a broader one, or that's removed, can't be changed. The notice says so
  in place of the search.
- Changing leaves out a picture that the new subject was removed from, or whose caption disagrees with it
  for a tag that would change, even if that's every picture. It doesn't heed the picture's other tags.
- A changed tag that was taken without asking joins the queue at once, as settled, and undoing the change
  takes it out again. If I reopen it, it stays listed until I quit.
- Adding or changing on one picture restores the new subject, if it was removed.
- The search for a subject to add or change to lists nothing until I type.
- Removing a keyword from one picture names the broader subjects that went with it. Any other correction's
  notice counts the pictures that changed, any where the limit now cuts a keyword that was going out, and
  any that were left out. It names those that were left out, as space allows.
- Undo returns to where I made the correction. One that changes nothing is no step.

### Coming back
- Decisions belong to pictures, so one that joins a shoot later is asked about, and has no corrections.
  Decisions about pictures that aren't in the file are kept.
- Rule 7 covers a subject that I gave a tag by choosing, by `p` or by a change. Each goes by the caption that
  it was made under, so one that overruled a caption stays while that caption does. One that was saved
  without a caption applies until I choose again.
- A change of spacing alone is no change of caption, and nor is one of characters that don't show. A space
  that splits a word or joins two is a change, and so is one of case or punctuation.
- Reopening for a new caption is saved, and is no step of undo. The choice doesn't come back with the old
  caption.
- A choice for a tag that the picture no longer has waits for that tag to come back, and is checked against
  the caption then. Until then it gives no keyword.
- Decisions know a subject by its name. One about a name that has left the vocabulary doesn't apply, and its
  tag is open again. If another subject takes the name, the decision applies to that one.
- The first screen counts the subjects that have left, and names those that fit. All of them are on the
  terminal after I quit, each with the shoot, any photographer and the file of every loaded picture that it
  was removed from or added to.
- A choice that an earlier version saved under a tag with characters that don't show applies to the tag
  without them. One that was saved before signs counted applies to every tag of its picture that shared it.
  Until one of those tags is loaded, it's an earlier answer for the tag without its signs.

### Files and the screen
- Any kind of space may indent a subject, but its indentation has to begin with its parent's. A subject's
  name can't have a comma or a semicolon.
- A shoot is its exact name and its photographer. A file name may appear once in a shoot, and is read
  without any spaces around it.
- A second line that begins with `limit:` is refused, and so is a second row of headings. That's a row with
  the cells shoot, file, caption and tags, in any order, matched as headings are. A `limit:` later in a line
  is part of that line.
- Decisions are saved about 200 ms after they're made, and on leaving. If the last save fails, the
  text of decisions.json is printed, and the exit code is 1. Undo reaches back only to this run's start.
- A run locks its folder, and a second run in that folder is refused. A copy that's put in the folder's place
  isn't locked.
- A damaged decisions.json is refused, and isn't replaced.
- I may export before the queue is finished, after a warning. Open tags are left out, and never
  guessed.
- The export lists the pictures shoot by shoot, and replaces the last one. A caption goes out on one line,
  with single spaces.
- A ' goes in front of what a spreadsheet might run as a formula, at the start of a cell or after a
  separator in it. A file name that has only letters, digits, spaces, dots, hyphens and underscores, in any
  script, never gets one.
- At 80 by 24, every screen shows its keys, and the current shoot's whole name and its photographer, when
  together they take up to 120 columns. The queue also has room for the earlier answer.
