# Reviews

## 2027-01-07, at 032e121
I read the code, and tried these on the built server:
- Strangers on the trial and entry routes, repeated requests, and odd times, names, numbers and files.
- Forty races of entering, reporting, withdrawing and closing, and a restart across a closing time.
- A file of 4,999 cells with 200 reports of 6,000, killed while they were compared. It closed 34
  seconds after its time, and was made final in under a second.
- 1,280 generated trials of 40 candidates, each with a fault in the original or with deletions in
  the reports.

Nothing panicked or was lost, and I found no bug in withdrawals or in who may see what.

### Bugs
Each trial is set by `brf`, with `width` 100 and one mistake of each kind. Copies are random, so
invite until one has the mistake that's needed, and withdraw the rest. Marks are given as finds,
repairs, false alarms, upheld flags, excused and score.

**1. A candidate who hands in the true text loses a repair, and gets a false alarm.**
- *Input:* The original is `PLEASE DELIVER ANOTHER TOMORROW MORNING BEFORE WORK`, which lacks a word.
  Ann's copy is `PLEAIE DELIVER ANOTHER TTOMORROW MORNINGBEFORE W[RK`. Bob's and Cy's have no mistake
  in `ANOTHER TOMORROW`. All three hand in
  `PLEASE DELIVER ANOTHER LETTER TOMORROW MORNING BEFORE WORK`. The one query, at 15, is ruled wrong.
- *Right answer:* Ann restored all four mistakes, so she has 4 repairs, by SPEC.md ("Any correction
  that restores the original cells earns credit") and rule 3. She should tie with Bob and Cy, who
  have 4, 4, 0, 1, 0 and 9.
- *What it did:* She has 3, 3, 1, 1, 0 and **5**, and her result says that she `missed` the doubled
  cell. If it's ruled right, she has 4 to their 6.
- The owner has accepted that a flag may land next door when a word is added, but not that a repair
  is lost. Nor is this README.md's case: Ann missed nothing, made no slip, and no word here is short.

**2. A doubled cell that was left in counts as repaired.**
- *Input:* The original is `"THE QUICK BROWN FOX\nJUMPS OVER THE THE LAZY DOG"`, and Ann's copy has
  `OVER THE TTHE`. She deletes the first `THE`, mends her other three mistakes and misses this one,
  so she hands in `"THE QUICK BROWN FOX\nJUMPS OVER TTHE LAZY DOG"`. Bob and Cy hand in the true text.
  The one query, at 31, is ruled wrong. Her mistake is in the word at 35, so it isn't excused.
- *Right answer:* 3, 3, 0, 1, 0 and 7, by rule 9: "A mistake that I left in earns nothing".
- *What it did:* She has 4, 4, 0, 1, 0 and **9**, with the doubled cell `repaired`, and ties with two
  perfect reports. If it's ruled right, she has 6 in place of 4, and ties again.
- It needs no repeated word, so it isn't the limit that README.md gives for those. The same happens
  when `ANOTHER LETTER TTOMORROW` is handed in as `ANOTHER TTOMORROW`. That gets 9, while a rival who
  deletes the same word and leaves `TOMMORROW` gets 7.

NOTES.md's line on "the fewest wrong edits" would allow both 1 and 2, but rules 3 and 9 must always
hold.

**3. Two candidates with the same text get different numbers of upheld flags.**
- *Input:* The original is `THE QUICK BROWN FOX 4 JUMPS OVER THE LAZY DOG`, with a misplaced space.
  Ann's copy has `FOX 4 JJUMPS`, and Bob's and Cy's have no mistake there. All three hand in
  `THE QUICK BROWN FOX4  JUMPS OVER THE LAZY DOG`, with two spaces after the `4`. Both queries, at 16
  and 20, are ruled wrong.
- *Right answer:* Each has 2 upheld flags, by rule 8. README.md says that a second space can cost Ann
  her repair, but that she still gets the upheld flag. That makes 4, 3, 0, 2, 0 and 9.
- *What it did:* She has 4, 3, 0, **1**, 0 and 8, to their 4, 4, 0, 2, 0 and 10.

**4. A null `length` is refused.** This one is minor, since the report can be sent again.
- *Input:* The report `{"corrections": [{"position": 1, "length": null, "cells": " "}]}`.
- *Right answer:* 201, with a length of 1, since NOTES.md says of reports that "A null counts as left
  out".
- *What it did:* 400 `bad_request`, "corrections[0].length: is null".

### For the owner to decide
Each of these is deliberate or already written down, but could hurt someone. I saw each happen.
- **A fault that everyone left correct may raise no query.** The original has `OVIR`, and Bob's copy
  has it mirrored to `OVER`. He and Ann, the only two, hand in the true text. A copy that already
  read that way doesn't count toward a query, so there's none. Ann keeps a false alarm and Bob a
  miss, and each has 6 in place of 9. README.md called it proved that such a word is queried.
- **Any change to a word that's ruled wrong is upheld.** Ann mends `OVIR` to `OVER`, and Bob spoils
  it to `XVIR`. Both have 9.
- **A second space still costs a repair.** With `FOX4 JJUMPS` in her copy, Ann hands in
  `FOX4  JUMPS` just as her rivals do, and has 8 to their 9.
- **Withdrawing can show the examiner whose marks are whose.** Ann has reported and Bob hasn't.
  Closing is refused until Bob is withdrawn, so the one alias with marks in `review` is Ann's.
- **One lost reply holds a trial open until its closing time.** Repeating an invitation with the
  same `Idempotency-Key` gets 409 `already_done`, and no code. That invitation can't be used or
  withdrawn, so closing gets `reports_due`, even with a closing time in 2099.
- **Withdrawing the wrong code shuts that account out.** If it had entered, a new code gets
  `already_entered`.

## 2027-01-07, at 0e31832
This second review looked where the first didn't. I read the code, and tried these on the built
server:
- Over 3,000 generated trials of 40 candidates, in contracted and uncontracted braille. Some reports
  missed mistakes and made a slip beside one, or mended the original there. Some originals had a
  line missing or repeated, or two words or lines swapped.
- Paging through 1,000 trials and 120 entries, bad and borrowed cursors, and the 1,001st trial.
- Logging in and out, guessing passwords, and reusing an `Idempotency-Key` for another request.
- Reports with a misspelled or repeated field, 24,000 corrections, or a file that's empty, cut
  short, sent twice over or has 500,000 pages.
- Each data file cut short, the folder reached through a link, and two servers on one folder.
- A trial with 2,500 queries and 249,369 suggestions, which was made final in 2 seconds. Another
  examiner's trial closed on time during its backlog.

Nothing panicked or was lost. I found four more bugs, all in the marks.

### Bugs
The numbers go on from the first review's, and trials are set and marks are given as they are there.

**5. A mistake that was left in earns credit, though no word was added or removed.** README.md and
bug 2 give this only beside such a word.
- *Input:* The true text is `PLEASE DELIVER THE LETTER TOMORROW MORNING BEFORE WORK`. Ann mends her
  other three mistakes, and a rival's flag makes a query in (a) and (b), which is ruled wrong.
  - (a) The original has `TO MORROW`, and her copy `TO MMORROW`. She deletes the space, and leaves
    `TOMMORROW`.
  - (b) The original has `OMRNING`, and her copy `TOMORROWOMRNING`. She swaps the two cells, and
    leaves `TOMORROWMORNING`.
  - (c) The original is the true text, and her copy has `TOMORROW MMORNING`. She deletes the space
    in place of an `M`, by being one cell out. Any query is ruled right.
- *Right answer:* 3, 3, 0, 1, 0 and 7 in (a) and (b), and 3, 3, 1, 0, 0 and 4 in (c), by rule 9.
  Rivals who leave `TOMOORROW` in (a) and `TOMORROWMOORNING` in (c) get just those.
- *What it did:* In (a) she has 4, 4, 0, 1, 0 and **9**, with the doubled cell `repaired`, and ties
  with a perfect report. In (b) she has 4, 3, 0, 1, 0 and **8**, with the missing space `found`. In
  (c) she has 4, 4, 1, 0, 0 and **6**.

**6. A candidate who deletes a repeated word, and hands in the true text, loses a repair.**
- *Input:* The original is `THERE THERE WE FOUND OUR MISSING BAGS AGAIN`. Ann's copy is
  `THERE THEWE WEFOUND O*R MISSING BAGS AAGAIN`, and Bob's and Cy's have no mistake in
  `THERE THERE WE `. All three hand in `THERE WE FOUND OUR MISSING BAGS AGAIN`. The one query, at 0,
  is ruled wrong.
- *Right answer:* 4, 4, 0, 1, 0 and 9, as Bob and Cy have, by rule 3. Her flag is at the first
  `THERE` like theirs, and her text has the second just as the original does.
- *What it did:* She has 3, 3, 0, 1, 0 and **7**, and her result says that she `missed` the mirrored
  cell. If it's ruled right, she has 4 to their 6. I saw the same with a repeated line.
- Unlike bug 1, no word is added and the mistake isn't a doubled cell. The owner has accepted that
  deleting a repeated word can earn 1 too many, but not that it can cost 2.

**7. A candidate who puts two lines back in order loses a repair and an upheld flag.**
- *Input:* The original has the four lines `WITH SEVERAL PASSENGERS ON BOARD AND`,
  `UNTIL IT REACHED THE SMALL HARBOUR`, `TRAVELLED NORTH THROUGH THE HILLS` and
  `WHERE THE FERRY WAS ALREADY WAITING`. In the middle two, Ann's only mistake is `THEE SMALL`, and
  Bob has none. They and Cy hand in the original with those two lines swapped. All ten queries are
  ruled wrong.
- *Right answer:* Ann's text is the same as Bob's, so she has 10 upheld flags by rule 8, and her
  repair by rule 3. He has 4, 4, 0, 10, 0 and 18.
- *What it did:* She has 4, 3, 0, **9**, 0 and **16**.

**8. A copy that's handed in twice over, unchanged, earns a repair.** This one is minor.
- *Input:* The original is bug 5's true text. Ann's copy is
  `PLEASEDELIVER THE LETTER TOMORROOW %ORNING BEFO6E WORK`, and her file has that line twice. Any
  query is ruled right.
- *Right answer:* No find or repair, by rule 9, since both lines still have `PLEASEDELIVER`.
- *What it did:* She has **1**, **1**, 2, 0, 0 and -2, with the missing space `repaired`. The second
  false alarm cancels its points.

### For the owner to decide
Each of these follows from a rule that's written down, but could hurt someone. I saw each happen.
- **Mending a word's last cell can earn no upheld flag.** The original has `LETTE TOMORROW`, and
  Ann's copy has `LETTETOMORROW`. She adds the `R`, and misses the space. That's read as a failed
  repair of the space, so once it's ruled wrong she has 8, as does a rival who saw neither.
- **Spoiled files can make every word a query.** `{"brf": ""}` is sealed as a report that deletes
  the passage, and can't be taken back. Two of those among four reports raised a query on all 17
  words. With the original ruled right, each had -31, which includes 3 finds.
