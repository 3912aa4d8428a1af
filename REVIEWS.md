# Reviews

## 2027-01-07, at 032e121
I read the code, and tried these on the built server:
- Strangers on the trial and entry routes, repeated requests, and odd times, names, numbers and files.
- Forty races of entering, reporting, withdrawing and closing, and a restart across a closing time.
- A file of 4,999 cells with 200 reports of 6,000, killed while they were compared. It closed 34
  seconds after its time, and was made final in under a second.
- 1,280 generated trials of 40 candidates, each with a fault in the original or with deletions in
  the reports.

Nothing panicked or was lost, and I found no bug in withdrawals or in who may see what.

### Bugs
Each trial is set by `brf`, with `width` 100 and one mistake of each kind. Copies are random, so
invite until one has the mistake that's needed, and withdraw the rest. Marks are given as finds,
repairs, false alarms, upheld flags, excused and score.

**1. A candidate who hands in the true text loses a repair, and gets a false alarm.**
- *Input:* The original is `PLEASE DELIVER ANOTHER TOMORROW MORNING BEFORE WORK`, which lacks a word.
  Ann's copy is `PLEAIE DELIVER ANOTHER TTOMORROW MORNINGBEFORE W[RK`. Bob's and Cy's have no mistake
  in `ANOTHER TOMORROW`. All three hand in
  `PLEASE DELIVER ANOTHER LETTER TOMORROW MORNING BEFORE WORK`. The one query, at 15, is ruled wrong.
- *Right answer:* Ann restored all four mistakes, so she has 4 repairs, by SPEC.md ("Any correction
  that restores the original cells earns credit") and rule 3. She should tie with Bob and Cy, who
  have 4, 4, 0, 1, 0 and 9.
- *What it did:* She has 3, 3, 1, 1, 0 and **5**, and her result says that she `missed` the doubled
  cell. If it's ruled right, she has 4 to their 6.
- The owner has accepted that a flag may land next door when a word is added, but not that a repair
  is lost. Nor is this README.md's case: Ann missed nothing, made no slip, and no word here is short.

**2. A doubled cell that was left in counts as repaired.**
- *Input:* The original is `"THE QUICK BROWN FOX\nJUMPS OVER THE THE LAZY DOG"`, and Ann's copy has
  `OVER THE TTHE`. She deletes the first `THE`, mends her other three mistakes and misses this one,
  so she hands in `"THE QUICK BROWN FOX\nJUMPS OVER TTHE LAZY DOG"`. Bob and Cy hand in the true text.
  The one query, at 31, is ruled wrong. Her mistake is in the word at 35, so it isn't excused.
- *Right answer:* 3, 3, 0, 1, 0 and 7, by rule 9: "A mistake that I left in earns nothing".
- *What it did:* She has 4, 4, 0, 1, 0 and **9**, with the doubled cell `repaired`, and ties with two
  perfect reports. If it's ruled right, she has 6 in place of 4, and ties again.
- It needs no repeated word, so it isn't the limit that README.md gives for those. The same happens
  when `ANOTHER LETTER TTOMORROW` is handed in as `ANOTHER TTOMORROW`. That gets 9, while a rival who
  deletes the same word and leaves `TOMMORROW` gets 7.

NOTES.md's line on "the fewest wrong edits" would allow both 1 and 2, but rules 3 and 9 must always
hold.

**3. Two candidates with the same text get different numbers of upheld flags.**
- *Input:* The original is `THE QUICK BROWN FOX 4 JUMPS OVER THE LAZY DOG`, with a misplaced space.
  Ann's copy has `FOX 4 JJUMPS`, and Bob's and Cy's have no mistake there. All three hand in
  `THE QUICK BROWN FOX4  JUMPS OVER THE LAZY DOG`, with two spaces after the `4`. Both queries, at 16
  and 20, are ruled wrong.
- *Right answer:* Each has 2 upheld flags, by rule 8. README.md says that a second space can cost Ann
  her repair, but that she still gets the upheld flag. That makes 4, 3, 0, 2, 0 and 9.
- *What it did:* She has 4, 3, 0, **1**, 0 and 8, to their 4, 4, 0, 2, 0 and 10.

**4. A null `length` is refused.** This one is minor, since the report can be sent again.
- *Input:* The report `{"corrections": [{"position": 1, "length": null, "cells": " "}]}`.
- *Right answer:* 201, with a length of 1, since NOTES.md says of reports that "A null counts as left
  out".
- *What it did:* 400 `bad_request`, "corrections[0].length: is null".

### For the owner to decide
Each of these is deliberate or already written down, but could hurt someone. I saw each happen.
- **A fault that everyone left correct may raise no query.** The original has `OVIR`, and Bob's copy
  has it mirrored to `OVER`. He and Ann, the only two, hand in the true text. A copy that already
  read that way doesn't count toward a query, so there's none. Ann keeps a false alarm and Bob a
  miss, and each has 6 in place of 9. README.md called it proved that such a word is queried.
- **Any change to a word that's ruled wrong is upheld.** Ann mends `OVIR` to `OVER`, and Bob spoils
  it to `XVIR`. Both have 9.
- **A second space still costs a repair.** With `FOX4 JJUMPS` in her copy, Ann hands in
  `FOX4  JUMPS` just as her rivals do, and has 8 to their 9.
- **Withdrawing can show the examiner whose marks are whose.** Ann has reported and Bob hasn't.
  Closing is refused until Bob is withdrawn, so the one alias with marks in `review` is Ann's.
- **One lost reply holds a trial open until its closing time.** Repeating an invitation with the
  same `Idempotency-Key` gets 409 `already_done`, and no code. That invitation can't be used or
  withdrawn, so closing gets `reports_due`, even with a closing time in 2099.
- **Withdrawing the wrong code shuts that account out.** If it had entered, a new code gets
  `already_entered`.
