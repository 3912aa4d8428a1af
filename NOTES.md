# Notes

## Open questions about the spec
There are none.

## Rules that must always hold
1. My copy has as many of each kind of mistake as everyone else's, no two of them overlap, and
   nobody else in the trial gets the same copy.
2. My copy has the original's pages and lines, with each word on the line where it was, and no line
   is longer than the width.
3. Only my corrected text is marked, so it earns the same by position, by place or as a file,
   however that's wrapped.
4. If I restore a word, I get the repair, whatever I add or remove beside it. A mistake that I left
   in earns nothing, unless it's excused. A text can't always show which I did, so README.md's two
   rules on credit decide, and the owner has accepted the limits that it lists.
5. Nobody else reads my report before closing, nobody changes it, and nobody hands one in late.
   Mine is sealed without waiting for any report to be compared, and one that leaves nothing to read
   never uses up my turn.
6. The examiner doesn't see my name until the marks are final, and my alias says nothing of my
   account or my invitation. Final marks never change.
7. If many of us flagged a word, the examiner has to rule on it before the marks are final, and a
   ruling that the original was wrong never costs me marks.
8. Where the original is ruled wrong, everyone who left the word as a flagger did has exactly one
   upheld flag there, even if their copy already read that way. Candidates who hand in the same text
   have the same number of upheld flags.
9. Once I'm withdrawn, I can't enter with that code or hand in a report, and nobody waits for me.
   Someone else's withdrawal never cuts my time short.
10. Nobody sets a trial without the examiner's key, and the key never appears in a reply, the log or
    the saved data.

## Other rules
These are the ones that neither SPEC.md nor README.md gives.

### Passages and copies
- A `passage` has no line breaks. A page has at least one line, so two form feeds in a row make a
  page with one empty line.
- A passage gets `too_short` unless, for each mistake of a kind, it has 3 words that could take a
  missing space, 3 a mirrored cell, 4 a dropped dot and 5 a doubled cell. A line counts for no more
  doubled cells than the original's has cells to spare, even if the copy's also loses a space.
- A copy never loses a line end. A word has at most one mistake, and a missing space takes both of
  the words that it joins.
- A cell is mirrored left to right, and only if that changes it. It never loses its last dot, and
  isn't doubled beside an equal cell. Only a single space between two words goes missing.
- Copies may share some mistakes when the passage is short for the number of candidates. An
  invitation gets `no_more_copies` if 1,000 tries find no new copy.

### Invitations
- An examiner can't enter their own trial. A member enters a trial only once, so one who had entered
  and was withdrawn gets `already_entered` with a new code. One who hadn't may use a new code.
- Trying a code shows whether it has been used only to someone who could enter with it, and a
  withdrawal answers the same either way.
- An invitation whose code is lost can't be withdrawn, so that trial waits for its closing time.
  Repeating the request with its `Idempotency-Key` gets `already_done`, and no code.
- A withdrawal never closes a trial by itself.

### Reports
- A null counts as left out, except that a null `length` gets 400 `bad_request`.
- A page, line or cell of 0 or less gets `no_such_place`. The last line's end takes an insertion,
  and any other `length` there gets `past_the_end`.
- A file that's wrapped at a double space keeps the second space only as an indent on the next line.
  Without that it's a different text, and can cost a false alarm.

### Marks
- A word's spaces include its line end, and any empty lines and indent that follow. So a query about
  one of those has the place of the word before it, which may be on an earlier page.
- A missing space belongs to the word before it. So `THEFERRY` is repaired in `THE ERRY`, but missed
  in `TH FERRY`, which reads just as well as a space written over the `E`.
- A wrong cell where a space was missing is a find, as in `DID-NOT` for `DIDNOT`. Putting more cells
  on a mistake than either the copy or the original had there is also a false alarm.
- A word that could be either of two equal ones counts as the one that takes fewer edits, or as both
  if they tie.
- If a text has a word both restored and as it was copied, the one that lines up better counts, and
  a tie is a repair. For the copy `SEE TTHE THEME`, `SEE THE TTHE THEME` is repaired, and
  `SEE TTHE THE` is missed.
- After the two rules on credit, a text is marked by the reading with the fewest wrong edits, and
  among those, by the one that earns most. That reading also gives the flags and suggestions, so a
  suggestion may have a cell of a mistake that was left in next door.
- A deletion that could be in either of two words is flagged where it would be in a copy with no
  mistakes, unless that takes more false alarms. A word that this leaves intact has its mistake
  counted as repaired, unless it reads as left in.
- For an upheld flag, two texts leave a word alike if they read the same there, or across it and the
  word before or after it, as when both mend a misplaced space.
- A candidate who sent no report has no marks, and is listed last. Ties aren't broken.

### The order of refusals
- In setting a trial, a malformed body gets 400 first, as with a missing field, an unreadable time,
  both `passage` and `brf`, or a `width` that's out of range or has no file. Then comes a wrong key,
  and then anything about the passage, even that it isn't braille.
- A file is checked for `bad_brf`, then `line_too_long`, then `too_long` and `too_short`. The first
  bad character or long line is named, and a line is measured without the spaces at its end.
- A report gets `bad_request`, then `no_layout`, then `bad_brf` or `no_such_place`. `nothing_left`
  is the last 400. After those comes `withdrawn`, and then `already_sealed` and `closed`.
- A withdrawal gets 404 if the caller isn't the examiner or the code isn't the trial's, even once
  the marks are final. A code that was already withdrawn then gets `final`.
