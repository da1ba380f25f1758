# Notes

## Open questions about the spec
- **What is "specific"?** Depth alone would let an added "Birds" push out a photographer's own
  "Sunrise". So a keyword counts as general if the picture has a narrower one, and as specific if it
  doesn't, however shallow it is. Within each kind, deeper subjects come first.
- **May a broader subject be removed while a narrower one supports it?** We say yes. Only that
  keyword goes, and the subjects above it stay.
- **May she export before the queue is finished?** We say yes, after a warning. Open tags are left
  out, and never guessed.
- **Which file formats does the agency use?** The spec names none, so README.md defines them.

## Rules that must always hold
1. A choice for one shoot never settles another.
2. An ambiguous tag becomes a keyword only when I choose its meaning.
3. A picture whose caption disagrees isn't swept along with the rest of its shoot.
4. Removing a keyword removes only the broader subjects that nothing else supports.
5. No picture gets a duplicate keyword, or more than the agency's limit.
6. Specific terms come ahead of general ones, and are the last to be cut.
7. My decisions are still there when I come back, and my input files are never changed.
