# Planted Error Proofreading Trial

An HTTP service for hiring braille proofreaders by anonymous trial. An examiner supplies a correct
passage, and each candidate gets a different copy with mirrored cells, dropped dots, missing spaces
and doubled cells in equal numbers. The sealed reports are marked together at closing. The examiner
rules on any word that many candidates flagged, and only then sees the names.

## Running it

    stet build
    EXAMINER_KEY=a-long-examiner-key tmp/main

It listens on `HOST` and `PORT` (127.0.0.1:8080), and keeps its data in the folder `DATA` (data).
Behind a proxy, set `HOSTS` to the names that it answers to.

Setting a trial takes the secret in `EXAMINER_KEY`, so choose your own, and give it only to staff.
If it's unset or empty, the service runs, but nobody can set a trial. If it has under 16 characters,
the service says so and exits before it opens its data. No other route needs the key, so trials that
are already set go on when it changes.

Anyone may still join. A stranger can store accounts, each with up to 20 sessions, and each of those
takes under 1 KB on disk. One address may make 600 accounts an hour, but nothing limits the total or
deletes them. With an invitation's code, they can also store one name and one report. A member who
set trials before the key was needed can still make 200 invitations to each that's open.

This takes one candidate through a trial. Each copy is different, so she retypes all of hers.

```sh
api() { curl -sS "127.0.0.1:8080$2" -H "Authorization: Bearer $1" ${3:+--json "$3"}; echo; }
field() { python3 -c "import json, sys; print(json.load(sys.stdin)['$1'])"; }
join() { curl -sS 127.0.0.1:8080/join -d "name=$1&password=a+long+password" | field token; }
eve=$(join eve); ann=$(join ann)
passage='⠞⠓⠑ ⠟⠥⠊⠉⠅ ⠃⠗⠕⠺⠝ ⠋⠕⠭ ⠚⠥⠍⠏⠎ ⠕⠧⠑⠗ ⠞⠓⠑ ⠇⠁⠵⠽ ⠙⠕⠛'

id=$(api $eve /trials '{"title": "Spring trial", "passage": "'"$passage"'",
  "mistakes_per_kind": 1, "closes_at": "2099-01-01T00:00:00Z",
  "examiner_key": "a-long-examiner-key"}' | field id)
code=$(api $eve /trials/$id/invitations '{}' | field code)
api $ann /entries '{"code": "'$code'", "name": "Ann Archer"}'
api $ann /entries/$id/report '{"corrections": [{"position": 0, "length": 43, "cells": "'"$passage"'"}]}'
api $eve /trials/$id/close '{}'
api $eve /trials/$id/finalize '{"rulings": []}'
api $ann /entries/$id
```

## Routes
Cells are Unicode braille, U+2800 to U+283F, and a plain space may be sent for the blank cell.
Positions count cells from 0. `:id` is always a trial's id. A refusal is `{"error", "message"}`.

| Route | Body | What it does |
|-|-|-|
| `POST /join`, `/login` | `name`, `password` | Returns the `token` that the other routes need. `POST /logout` ends it |
| `POST /trials` | `title`, `passage` or `brf` (with `width`), `mistakes_per_kind`, `closes_at`, `examiner_key` | Sets a trial, with the caller as its examiner. A missing or wrong key gets 403 `not_an_examiner` |
| `POST /trials/:id/invitations` | | Returns a `code` for one candidate. It's shown only once |
| `POST /trials/:id/withdrawals` | `code` | Withdraws that invitation for good, used or not, and returns the examiner's view |
| `GET /trials/:id` | | Shows the examiner the `stage`, and after closing, the `queries` and the `candidates`' marks |
| `POST /trials/:id/close` | | Closes ahead of `closes_at`, once everyone who isn't withdrawn has reported. If it gets 409 `still_marking`, try again |
| `POST /trials/:id/finalize` | `rulings`: a `position` and `original` (`right` or `wrong`) for each query | Makes the marks final, and shows the names |
| `POST /entries` | `code`, `name` | Enters a trial, and returns the candidate's copy as `passage` |
| `POST /entries/:id/report` | `corrections` or `brf` | Seals the candidate's one report |
| `GET /entries/:id` | | Shows a candidate their copy and report, and once it's final, their `result` |
| `GET /entries/:id/copy` | | Gives a candidate just their copy's BRF file, as plain text |
| `GET /trials`, `GET /entries` | | Lists the trials that the caller set or entered. Pass `next` back as `?from=` |

A trial's stage is `open`, then `review` from closing, and then `final`. Reports are compared with
the original in the background, so after a rush of long ones the stage may stay `open` for a minute
or two past `closes_at`. No report is taken in that time.

A correction puts `cells` in place of the `length` cells (1 if left out) at `position` in the copy as
it was handed out. So `{"position": 7, "length": 0, "cells": " "}` inserts a space, and
`{"position": 7, "cells": ""}` deletes a cell. Only the text that results is marked.

A report in any form that leaves no cells, or only blank ones, gets 400 `nothing_left`, after any
other 400, and the candidate may send another. One with no corrections is accepted.

| In the marks | Counts | Points |
|-|-|-:|
| `finds` | Planted mistakes that were changed, rightly or not | 1 |
| `repairs` | Those of them that were restored | 1 more |
| `false_alarms` | Words that were changed where nothing was planted | -2 |
| `upheld_flags` | Such words where the original was ruled wrong, in place of the false alarm. Also any other word that was ruled wrong, if it was left just as someone who flagged it did, even by changing nothing, or is upheld for someone with the same text | 1 |
| `excused` | Mistakes that weren't restored, in words where the original was ruled wrong. They don't count as finds | 2 |

A text can't always show what its writer meant, so two rules on credit come first:
1. A mistake is **repaired** if its word stands in its place just as the original has it, with a
   space or the passage's edge on each side.
2. Otherwise, if the text reads just as well with the mistake left in, it's **missed**.

Candidates who hand in the same text have the same number of upheld flags. A report is compared
once, so one that an earlier build compared keeps that reading.

### Limits on the marks
- **When a whole word is added, removed or moved, a flag may land on another word nearby.** That
  takes a slip there, or a planted mistake whose word doesn't stand in its place. A ruling doesn't
  reach that other word, so the candidate can keep a false alarm, or miss an upheld flag unless
  someone with the same text has it.
- **A repair can be missed if another change keeps its word from standing.** Typing `M` for the
  space before a mended `MORNING` reads as leaving `MMORNING` in. Rarely, that's so even for the
  true text, as when the original has `G OD` for `GOOD`, and the copy has `G OOD`.
- **A restored word may not count as in its place** if it's moved alone past two or more others, or
  if an equal word nearby was removed and it lines up better with that one. The same goes if the
  copy's spelling is beside it and lines up better.
- **A mistake that's left in can still earn credit** if its word doesn't stand as it was copied, and
  mending it takes fewer wrong edits, as when `LETTER TTOMORROW` is cut down to `LTTOMORROW`.
- **Deleting a repeated word can earn 1 point too many,** where the original is ruled right. If both
  words had a mistake, both can count as repaired, though only one word is left.
- **Mending a word's last cell beside a missed space can earn no upheld flag.** If the original has
  `LETTE TOMORROW`, making `LETTETOMORROW` into `LETTERTOMORROW` reads as a failed repair.
- **A fault in the original may raise no query,** since a copy that happens to read correctly there
  doesn't count toward one. Whoever mended it then keeps a false alarm.
- **Any flag on a word that's ruled wrong is upheld,** even one that spoils it further.
- **Badly spoiled reports can make every word a query.** One cell that isn't blank is enough for a
  report to be sealed.

A trial may have 5,000 cells, 100 mistakes of each kind and 200 candidates, and a member may set
1,000 trials. NOTES.md has the other rules, and what was decided where the spec left a choice.

## Withdrawing a candidate
If someone drops out, the examiner withdraws the `code` that they were sent. Doing it again changes
nothing, and it can't be undone. A code that isn't this trial's gets 404, as does anyone but its
examiner. Once the marks are final, it gets 409 `final`.

- **Views.** The examiner's has `withdrawn`, the number of invitations withdrawn. They still count
  in `invited`, `entered`, `reported` and the limit of 200. A candidate's has `is_withdrawn`.
- **Entering** with that code is refused just as with a used one, and a report gets 409 `withdrawn`.
- **A report that was already sealed** is marked and counts toward queries, and its candidate gets
  their own result.
- **Closing early** takes a report from everyone who isn't withdrawn, and at least one such person.
  Otherwise it gets 409 `reports_due`.
- **`candidates`** leaves out the withdrawn once the marks are final. In `review` it still lists
  them by alias, since a row that vanished would show the examiner whose it was.

## Trials from a BRF file
Send the file's text as `brf` in place of `passage`, with a `width` from 10 to 100 (40 if left out).
Candidates then get their copies as files, and can cite a `page`, `line` and `cell`, each from 1.

- **Reading.** A file has the 64 characters of braille ASCII, in either case. LF or CRLF ends a
  line. A form feed, with any one line end just before it, ends a line and its page. Spaces at a
  line's end are dropped, as are empty lines and pages at the file's end.
- **The passage** is the lines, joined by one blank cell each. Positions, limits and marks apply to
  that, so indents and empty lines count. The request that sets a trial may have 64 KiB, including
  the spaces that are dropped.
- **Copies** keep the original's pages and lines. A line end never goes missing, and a line takes no
  more doubled cells than it has cells to spare, so a file of full lines gets `too_short`.
- **Views** gain `brf` and `width`. Files are written in capitals, with CRLF after every line and a
  form feed after every page. Queries gain their `page`, `line` and `cell` in the original, and a
  result's mistakes gain theirs in the copy. Queries and suggestions gain `brf`, with a line end as
  a space. Rulings go by `position`, and so do the messages for `overlap` and `past_the_end`.
- **A correction** may give `page`, `line` and `cell` in the copy in place of `position`, and `brf`
  in place of `cells`, as in `{"page": 1, "line": 2, "cell": 10, "brf": "e"}`. One past a line's
  last cell is its line end, and `length` may run over it, except on the last line.
- **A report** may give `brf`, the whole corrected file, in place of `corrections`. Its lines may
  have any width.

| 400 with | Means |
|-|-|
| `bad_brf` | A file has some other character, at the page, line and cell that are named. Or a correction's `brf` has one, or a line end or a form feed |
| `line_too_long` | The page and line that are named have more cells than `width` |
| `no_such_place` | The copy lacks that page, line or cell |
| `no_layout` | The trial was set with `passage`, so it has no places or files |
| `bad_request` | The request has both forms of something, neither, part of a place, or `width` with `passage` |

## What's proved, and what isn't
The proofs take the store, sign-in and the system's random numbers on trust. Those about routes say
what can't happen. That a proper request is accepted, such as a report that's on time, is only
tested.

### The examiner's key
**Proved:** `POST /trials` saves a trial only after the request's key has passed a check. It passes
exactly when the service has a key, and the two have the same SHA-256 hash.

**Only tested:** reading the key from `EXAMINER_KEY`, that no other route lets a stranger set a
trial, and that the key is in no reply, log line or file.

### Copies
**Checked each time that a copy is saved:** it's fair, and no other copy in the trial is the same.

**Proved:**
- A copy that passes that check has the trial's number of each kind of mistake. Each is a true
  mirror image, one lost dot, a lost space between two words or a doubled cell. The copy still has a
  space between any two of them, and every other cell is the original's.
- No route gives one copy to two members.

**Only tested:** that planting finds a fair copy for any passage that was accepted, and that it
finds the last copies of a tiny one. It tries at random, so it could still give up with a rare one
left.

### Files and places
**Checked each time that a copy is saved:** it has lost no line end, and no line has more doubled
cells than it has cells to spare.

**Proved,** given where the original's lines start and end:
- A copy that passes those checks has the same pages and lines. Each line holds just the original's
  line with its own mistakes, still has its line end, and is no longer than the width.
- A place has a position exactly when its page and line are there, and its cell is at most one past
  the last. Places and positions are converted by counting from the start of that line.
- A report that's a whole file leaves just the passage that's read from that file.

**Only tested:**
- Reading and writing files, which are tried against a plain reader on generated ones, and counting
  the room for mistakes.
- That the views and the report's route use the right layout, the original's or the copy's.
- That a correction leaves the same text by position, by place or in a file, however that's wrapped.
  Only that text is saved and marked.
- The files with the most pages and words (test/largest_file.py).

### Credit and marks
**Proved:**
- Corrections can be applied exactly when they're inside the copy, don't overlap and leave at most
  6,000 cells. Each replaces just the cells that it covers.
- The text that's taken from a report, in any form, has a cell that isn't blank.
- If a report undoes some or all of its copy's mistakes **and changes nothing else**, then however
  it was written, just those count as repaired, each earns 2, and there's no false alarm.
- Before any ruling, no text but the original has every mistake repaired and no false alarm.

**Proved,** given what each report is read as having found, repaired and flagged, and how it left
each word:
- Each count in the marks, and the score, are as in the table above. So a word that's ruled wrong
  gives one upheld flag to each candidate who flagged it or left it as a flagger did.
- Candidates who hand in the same text have the same number of upheld flags.
- Ruling the original wrong never lowers a score.
- A word is queried exactly when at least two of the reports, and at least a third, flagged it. A
  failed repair counts too, if it leaves the word as a flagger did. A copy that already read that
  way doesn't count.
- A query has a suggestion only if two candidates made it.
- Closing takes its queries from all of the trial's reports. Closing and making it final each mark
  every report, under the rulings that the trial then has.

**Only tested:**
- Reading a report that changes anything else, even if that mends a real fault in the original. That
  includes both rules on credit. Finding the words that stand in their places is tried on generated
  changes beside a word, and on swapped runs of words. Given those words, the rest is tried against
  a search of every way to match short texts with the original.
- That candidates who mend one fault in the original are counted at the same word, whatever their
  copies, and keep their repairs. It's tried on generated faults, and has the limits above.
- Working out how each report left each word. On generated faults in the original, all who hand in
  the true text get the same score, whichever one mistake their copy had, unless that text reads
  just as well with it left in.
- That a report which is refused with `nothing_left` isn't sealed, and that another may follow.
- That the routes pass on the caller's own copy, corrections and rulings, and that the background
  job compares each report with its own copy and original.
- That the views show each candidate with their own name and marks, and list the best first.

### Sealing and stages
**Proved,** for every route:
- A trial's passage and closing time never change. It closes early only if each invitation that
  isn't withdrawn has its own report, and there's at least one.
- A report is saved only by its candidate and before closing. Its text and time never change, and
  it's never removed. It gains its comparison with the original once.
- Only the examiner makes a trial final, with a ruling on every query. Final marks never change.

**Checked at each change:** a member has at most 1,000 trials.

**Only tested:** that closing happens on time, races, crashes and disk faults, a rush of reports
just before closing (test/rush.py), and the largest trial (test/largest.py).

### Withdrawals
**Proved:**
- On every route, only the examiner withdraws an invitation, before the marks are final, and nothing
  undoes it. Nobody then enters with it, and its candidate hands in no report.
- A trial is allowed to close early exactly when everyone who isn't withdrawn has reported, and
  there's at least one such person. So it waits for nobody who's withdrawn, and for everyone else.
- The final `candidates` has everyone who entered and wasn't withdrawn, and nobody who was.

**Only tested:** that a code leads to its own invitation, both in withdrawing and in entering, which
refusal each request gets, races, crashes and disk faults, and data from before there were
withdrawals (test/old_data.py).

### Secrets
**Proved:**
- A name can't be read until the trial is final, nor a report until it has closed, except through
  that candidate's own entry. The store's rules and the job that compares a report also read it.
- The examiner's view of a trial lists nobody while it's open, and has no `name` until it's final.
  Beyond their number, it takes nothing from the invitations, the copies, the sealed reports or the
  record of which member has which place. What closing saves from the reports, the queries and the
  marks, is meant to be shown.
- Until it's final, that view depends on how many were withdrawn, and not on which.
- An alias is 8 random bytes, drawn apart from its invitation's code.
- A candidate's view takes nothing from anyone else's name, copy, report, marks or withdrawal.

**Only tested:** that each route sends those views to the right caller, that invitations get their
aliases in that way, and that no other reply or refusal gives away a name, a member, an invitation's
number, a report or another member's trial, or tells the examiner whether a code was used.

**Not covered:** how long a reply takes, and what an examiner can work out from a very small trial,
by watching its counts, or from whether it will close early after a withdrawal (see NOTES.md).
