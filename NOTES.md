# Notes

## Open questions about the spec
There are none.

## Rules that must always hold
1. My copy has as many of each kind of mistake as everyone else's, and no two of them overlap.
2. Nobody else in the trial gets the same copy as I do.
3. If my corrections restore the original cells, I get the credit, however I wrote them.
4. Nobody else reads my report before closing, nobody changes it, and nobody hands one in late.
   Mine is sealed without waiting for any report to be compared.
5. The examiner doesn't see my name until the marks are final, and my alias says nothing of my
   account or my invitation. Final marks never change.
6. If many of us flagged a spot, the examiner has to rule on it before the marks are final, and a
   ruling that the original was wrong never costs me marks.
7. Nobody sets a trial without the examiner's key, and the key never appears in a reply, the log or
   the saved data.
8. Where the original is ruled wrong, everyone who left the word as a flagger did has exactly one
   upheld flag there, whether they changed it or their copy already read that way.
9. A mistake that I left in earns nothing, unless it's excused.
10. Every copy has the original's pages and lines, with each word on the line where it was, and no
    line is longer than the width.
11. The same corrected passage earns the same marks, whether I hand it in by position, by place or
    as a file, however that's wrapped.
12. Once I'm withdrawn, I can't enter with that code or hand in a report, and nobody waits for me.
13. Someone else's withdrawal never cuts my time short.
14. A report that leaves nothing to read never uses up my one report.
15. Candidates who hand in the same text have the same number of upheld flags.
16. If I restore a word and leave it standing by itself in its place, I get the repair, whatever I
    add or remove beside it.

## Other rules
The owner has decided these, which the spec left open:
- "Many" candidates are at least two, and at least a third of those who sealed a report.
- A "spot" is a word of the original, with the spaces after it, and a ruling covers just that word.
  That stands even though a flag may land next door when a whole word is added or removed.
- A find earns 1 and its repair 1 more. A false alarm costs 2, since it spoils as much as a repair
  mends, and so changing words at random doesn't pay.
- A mistake that was planted in a word where the original is ruled wrong had no right answer, so it
  earns its full 2, even in a report that changed nothing.
- No two copies in a trial are the same, but they may share some mistakes when the passage is short
  for the number of candidates.
- Entering takes an invitation that works once, since someone with two copies could find the
  mistakes by comparing them.
- A trial has no minimum size, so an examiner who invites one person knows whose marks they are. The
  examiner also sees how many have entered and reported so far, and with a second account can try a
  code while the trial is open, though that spends it if it was unused.
- Data is kept for good. Nothing deletes a trial or an account, and a withdrawal deletes nothing.
- Deleting a repeated word can earn a repair in both words, if both had a mistake.
- Trials that strangers set before the key was needed go on like any other.
- The passage has no blank cell after its last line. So that line's end takes an insertion, with
  `length` 0, and any other length gets `past_the_end`, just as it does by position.
- A file that's wrapped at a double space keeps the second only as an indent on the next line.
  Without that it's a different passage, and can cost a false alarm.
- The request that sets a trial may have 64 KiB, so a heavily padded file gets 413, as some 600
  short lines do if each is padded with spaces to 100 cells.
- A withdrawn candidate stays in `candidates` until the marks are final. The examiner knows whose
  code it was, so a row that vanished in `review` would tie that person to an alias, against rule 5.
- Closing early tells the examiner that everyone who isn't withdrawn has reported. If that leaves
  one report, they know whose it is before they rule, as if they had invited one person.
- An invitation whose code is lost can't be withdrawn, so that trial waits for its closing time,
  however far off. Repeating the request with its `Idempotency-Key` gets `already_done`, and no
  code.
- It's the invitation that's withdrawn. Someone who never used theirs can enter with a new one, but
  a member who had entered still gets `already_entered`, even if it was withdrawn by mistake.
- A correction's `length` may be left out, but a null there gets 400 `bad_request`.
- A text can't always show what its writer meant, so README.md's two rules on credit say what counts
  as restored or left in, for rules 3, 9 and 16. The limits that it gives on the marks are accepted.
- A wrong cell where a space was missing is a find, as in `DID-NOT` for `DIDNOT`.
- A missing space belongs to the word before it. So `THEFERRY` is repaired in `THE ERRY`, but missed
  in `TH FERRY`, which reads just as well as a space written over the `E`.
- If a text has a word both restored and as it was copied, the one that lines up better counts, and
  a tie is a repair. For the copy `SEE TTHE THEME`, `SEE THE TTHE THEME` is repaired, and
  `SEE TTHE THE` is missed.

These are the rest:
- A wrong key is refused ahead of anything about the passage or the file, even that it isn't
  braille. A body that's malformed in another way gets 400 first, as with a missing field, an
  unreadable time, both `passage` and `brf`, or a `width` that's out of range or has no file.
- A `passage` is one run of cells, with no line breaks.
- A file is checked for `bad_brf`, then `line_too_long`, then `too_long` and `too_short`. The first
  bad character or long line is named, and a line is measured without the spaces at its end.
- A page has at least one line, so two form feeds in a row make a page with one empty line.
- A word's spaces include its line end, and any empty lines and indent that follow. So a query about
  one of those has the place of the word before it, which may be on an earlier page.
- A report with both forms of something, neither, or part of a place is refused ahead of
  `no_layout`, and that ahead of `bad_brf` or `no_such_place`. A null counts as left out, except for
  `length`.
- A page, line or cell of 0 or less is a place that the copy lacks.
- A word has at most one mistake, and a missing space takes both of the words that it joins.
- A passage is refused unless, for each mistake of a kind, it has 3 words that could take a missing
  space, 3 a mirrored cell, 4 a dropped dot and 5 a doubled cell. A line end isn't a space that
  could go missing, and a line counts for no more doubled cells than it has cells to spare.
- A line takes no more doubled cells than the original's has cells to spare, even if it also loses a
  space. A line end never goes missing.
- A cell is mirrored left to right, and only if that changes it. It never loses its last dot, and
  isn't doubled beside an equal cell. Only a single space between two words goes missing.
- An invitation is refused if 1,000 tries find no new copy, which takes a passage with very little
  room for mistakes.
- Trying a code shows whether it has been used only to someone who could enter with it, so that the
  examiner can't find out who has entered.
- A withdrawal answers the same whether or not the code was used. A code that isn't the trial's gets
  404 even once it's final, and one that was already withdrawn then gets `final`.
- A report gets `withdrawn` ahead of `already_sealed` and `closed`, but after any 400.
- A withdrawal never closes a trial by itself.
- An examiner can't enter their own trial, and a member can enter a trial only once.
- Candidates aren't told how many mistakes there are, or their marks, until the trial is final.
- A report has to be saved before the closing time. One whose corrections overlap, run past the end
  or leave more than 6,000 cells is refused, and the candidate may send another.
- Putting more cells in a mistake's place than either the copy or the original had there is also a
  false alarm.
- A correction that changes nothing earns and costs nothing.
- A word is "in its place" if it can be matched with the original's while the most whole words match
  in order, or if it was moved together with a neighbor. A word that could be either of two equal
  ones is the one that takes fewer edits, or both if they tie.
- A text "reads just as well" with a mistake left in if its word stands in its place as the copy had
  it, or if that takes no more wrong edits and no more false alarms.
- After those two rules, a text that can be read in several ways is marked by the one with the
  fewest wrong edits, and among those, by the one that earns most. That reading also gives the flags
  and suggestions, so a suggestion may have a cell of a mistake that was left in next door.
- A deletion that could be in either of two words, as when "the the" becomes "the", is then flagged
  where it would be in a copy with no mistakes, unless that takes more false alarms. A word that's
  left intact by that reading has its mistake counted as repaired, unless it reads as left in.
- A failed repair counts toward a query if it leaves the word just as someone who flagged it did,
  since a mistake may have been planted on the original's own fault.
- For an upheld flag, two texts leave a word alike if they read the same there, or across it and the
  word before or after it, as when both mend a misplaced space. A word that's upheld for one
  candidate is upheld for all who handed in the same text, in any trial that isn't yet final.
- A query shows only the suggestions that at least two candidates made, since one person's could
  spell their name.
- A trial with no queries still waits for its examiner to make it final.
- A candidate who sent no report has no marks, and is listed last. Ties aren't broken.
