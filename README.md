# Planted Error Proofreading Trial

This HTTP service helps a braille transcription service to hire proofreaders by anonymous trial. An
examiner supplies a correct passage, which we call the original. Each candidate gets a different
copy of it, with equal numbers of mirrored cells, dropped dots, missing spaces and doubled cells,
and hands in one sealed report of corrections.

The reports are marked together when the trial closes. If many candidates changed a word where
nothing was planted, the original may be wrong, so the service asks the examiner about it. The
examiner sees the candidates' names only after ruling on every such query.

## Running a trial
Build the service and start it, with a secret key of your own that only staff will know.

    stet build
    EXAMINER_KEY=a-long-examiner-key tmp/main

The rest runs in a second shell, and needs curl and jq. Eve is the examiner, and sets a trial from a
BRF file. She hasn't noticed that it has `THE` twice.

```sh
url=http://127.0.0.1:8080
join() { curl -sS $url/join -d "name=$1&password=a+long+password" | jq -r .token; }
post() { curl -sS "$url$2" -H "Authorization: Bearer $1" --json "$3"; }

printf 'PLEASE DELIVER THE THE LETTER\nBEFORE WORK TOMORROW\n' > original.brf
eve=$(join eve)
terms=$(jq -Rs '{title: "Spring trial", brf: ., mistakes_per_kind: 1,
  closes_at: "2099-01-01T00:00:00Z", examiner_key: "a-long-examiner-key"}' original.brf)
id=$(post $eve /trials "$terms" | jq -r .id)
```

Eve sends each candidate an invitation code. They enter with it, and download their own copy, which
might begin `PLEASE DEL1VER TTHE`. Each hands in a corrected file, with all four planted mistakes
mended. Ann and Bob also delete the extra `THE`, but Bob adds a word that doesn't belong.

```sh
sit() {
  code=$(post $eve /trials/$id/invitations '{}' | jq -r .code)
  token=$(join $1)
  post $token /entries "{\"code\": \"$code\", \"name\": \"$2\"}" > /dev/null
  curl -sS $url/entries/$id/copy -H "Authorization: Bearer $token" > $1-copy.brf
  post $token /entries/$id/report "$(printf "$3" | jq -Rs '{brf: .}')" > /dev/null
}
sit ann 'Ann Archer' 'PLEASE DELIVER THE LETTER\nBEFORE WORK TOMORROW\n'
sit bob 'Bob Baker' 'PLEASE DELIVER THE LETTER\nBEFORE WORK TOMORROW MORNING\n'
sit cy 'Cy Cooper' 'PLEASE DELIVER THE THE LETTER\nBEFORE WORK TOMORROW\n'
```

Everyone has reported, so Eve can close the trial early. She gets one query.

```sh
post $eve /trials/$id/close '{}' |
  jq -c '.queries[] | {position, page, line, cell, brf, flagged_by}'
```
```text
{"position":15,"page":1,"line":1,"cell":16,"brf":"THE ","flagged_by":2}
```

She rules that her original was wrong there. That makes the marks final, and shows her the names.

```sh
post $eve /trials/$id/finalize '{"rulings": [{"position": 15, "original": "wrong"}]}' |
  jq -r '.candidates[] | "\(.name): \(.marks)"'
```
```text
Ann Archer: {"finds":4,"repairs":4,"false_alarms":0,"upheld_flags":1,"excused":0,"score":9}
Cy Cooper: {"finds":4,"repairs":4,"false_alarms":0,"upheld_flags":0,"excused":0,"score":8}
Bob Baker: {"finds":4,"repairs":4,"false_alarms":1,"upheld_flags":1,"excused":0,"score":7}
```

## How reports are marked
Only the corrected text is marked, so it doesn't matter how the corrections were written. A word
includes the spaces after it, and a candidate *flags* a word by changing it where nothing was
planted.

| In the marks | What it counts | Points each |
|-|-|-:|
| `finds` | Planted mistakes that were changed, rightly or not | 1 |
| `repairs` | Those finds that restored the original | 1 more |
| `false_alarms` | Flagged words, unless the original was ruled wrong there | -2 |
| `upheld_flags` | Words that were ruled wrong, if the candidate flagged them or left them just as a flagger did, even by changing nothing | 1 |
| `excused` | Mistakes that weren't restored, in words that were ruled wrong. They don't count as finds | 2 |

A word is queried if at least two of the reports, and at least a third of them, flagged it. A failed
repair counts too, if it leaves the word just as a flagger did. A query suggests each new spelling
that two or more candidates wrote, and its ruling covers just that word. A word that's upheld for
one candidate is upheld for everyone who handed in the same text.

A text can't always show what its writer meant, so two rules on credit come before all others.
1. A mistake is **repaired** if the text has its word exactly as the original does, with a space or
   the edge of the passage on each side. It has to be that same word, so it must match when the
   two texts are lined up to match the most words in order, or have moved together with a neighbor.
2. Otherwise it's **missed** if the text reads just as well with the mistake left in. That's so if
   the word is still there as the copy had it, or if leaving it in explains the text with no more
   false alarms and no more wrong edits, which are changes to a cell that don't restore it.

### Limits on the marks
- **When a whole word is added, removed or moved, a flag may land on another word nearby.** That
  happens only if the candidate also slipped there, or if the word of a planted mistake can't be
  recognized. A ruling doesn't reach the other word, so the candidate can keep a false alarm, or
  miss an upheld flag unless someone with the same text has it.
- **A repair can be missed if another change runs into its word.** Mending `MMORNING` and typing `M`
  over the space before it reads as leaving the mistake in. Rarely, this happens even to the true
  text, as when the original has `G OD` for `GOOD`, and the copy has `G OOD`.
- **A restored word may not be recognized** if it's moved alone past two or more others, or if it
  lines up better with an equal word nearby that was removed. The same goes if the copy's spelling
  is beside it and lines up better.
- **A mistake that's left in can still earn credit** if its word is no longer there as it was
  copied, and a repair explains the text with fewer wrong edits. An example is `LETTER TTOMORROW`
  cut down to `LTTOMORROW`.
- **Deleting a repeated word can earn 1 point too many** if the original is ruled right. If both
  words had a mistake, both can count as repaired, though only one word is left.
- **Mending a word's last cell beside a missed space can earn no upheld flag.** If the original has
  `LETTE TOMORROW`, making `LETTETOMORROW` into `LETTERTOMORROW` reads as a failed repair.
- **A fault in the original may raise no query,** since a copy that happens to read correctly there
  doesn't count toward one. Whoever mended the fault then keeps a false alarm.
- **Any flag on a word that's ruled wrong is upheld,** even one that spoils it further.
- **Badly spoiled reports can make every word a query,** since one cell that isn't blank is enough
  for a report to be sealed.
- **A report is compared only once,** so one that an earlier build compared keeps that reading.

## Reference
The service listens on `HOST` and `PORT` (127.0.0.1:8080), and keeps its data for good in the folder
`DATA` (data). Behind a proxy, set `HOSTS` to the names that it answers to. If `EXAMINER_KEY` has
under 16 characters, the service exits before it opens its data. If it's unset or empty, nobody can
set a trial. Trials that are already set go on whatever happens to the key.

A trial may have 5,000 cells, 100 mistakes of each kind and 200 invitations, and a member may set
1,000 trials. Anyone may make an account, which holds up to 20 sessions. One address may make 600
accounts an hour, and nothing limits the total. NOTES.md has the finer rules.

| Route | Body | What it does |
|-|-|-|
| `POST /join`, `/login` | `name`, `password` | Returns the `token` that the other routes need. `POST /logout` ends it |
| `POST /trials` | `title`, `passage` or `brf`, `mistakes_per_kind`, `closes_at`, `examiner_key` | Sets a trial, with the caller as its examiner. A missing or wrong key gets 403 `not_an_examiner` |
| `POST /trials/:id/invitations` | | Returns a `code` that's shown once, and works once |
| `POST /trials/:id/withdrawals` | `code` | Withdraws that invitation for good, and returns the examiner's view |
| `GET /trials/:id` | | Shows the examiner the `stage` and some counts, and after closing, the `queries` and the `candidates`' marks |
| `POST /trials/:id/close` | | Closes ahead of `closes_at`. If it gets 409 `still_marking`, try again |
| `POST /trials/:id/finalize` | `rulings`, with a `position` and `original` (`right` or `wrong`) for each query | Makes the marks final, and shows the names |
| `POST /entries` | `code`, `name` | Enters a trial, and returns the candidate's copy |
| `POST /entries/:id/report` | `corrections` or `brf` | Seals the candidate's one report |
| `GET /entries/:id` | | Shows a candidate their copy and report. Only the final `result` shows their mistakes and marks |
| `GET /entries/:id/copy` | | Gives a candidate their copy as a BRF file |
| `GET /trials`, `GET /entries` | | Lists the trials that the caller set or entered. Pass `next` back as `?from=` |

`:id` is always a trial's id, and a refusal is `{"error", "message"}`. A trial's stage is `open`,
then `review` once it closes, and then `final` when the examiner says so, even with no queries.
Reports are compared in the background, so after a rush the stage may stay `open` for a minute or
two past `closes_at`. No report is taken in that time.

### Corrections
A `passage` and a correction's `cells` are Unicode braille, from U+2800 to U+283F, and a plain space
may be sent for the blank cell. A correction puts `cells` where the copy had `length` cells (1 if
left out) at `position`, which counts from 0 in the copy as it was handed out. So
`{"position": 7, "length": 0, "cells": " "}` inserts a space.

A report may have no corrections. It's refused with 400 if they `overlap`, run `past_the_end`, leave
over 6,000 cells (`too_long`) or leave only blank cells or none (`nothing_left`). The candidate may
then send another.

### BRF files
A trial that's set with `brf` may have a `width` from 10 to 100, which is 40 if left out. The
request may have 64 KiB, so a heavily padded file gets 413.

- A file has the 64 characters of braille ASCII, in either case. LF or CRLF ends a line. A form
  feed, with any one line end just before it, ends a line and its page. Spaces at the end of a line
  are dropped, as are empty lines and pages at the end of the file.
- The passage is the file's lines, joined by one blank cell each, so indents and empty lines count.
- Copies keep the original's pages and lines, and fit the width, so a file of full lines gets
  `too_short`. They're written in capitals, with CRLF after each line and a form feed after each
  page.
- A *place* is a `page`, `line` and `cell`, each counted from 1. A correction may give a place
  instead of `position`, and `brf` instead of `cells`, as in
  `{"page": 1, "line": 2, "cell": 10, "brf": "e"}`. The cell after a line's last is its line end,
  and `length` may run over it.
- A report may instead give the whole corrected file as `brf`, with lines of any width.
- Views gain `brf` and `width`. A query gains its place in the original, and a result's mistake its
  place in the copy. Queries and suggestions gain `brf`, with a line end written as a space. Rulings
  still go by `position`, as do the messages for `overlap` and `past_the_end`.

| 400 with | Means |
|-|-|
| `bad_brf` | A file has some other character, or a correction's `brf` has one or a line break |
| `line_too_long` | A line of the original has more cells than `width` |
| `no_such_place` | The copy lacks that page, line or cell |
| `no_layout` | The trial was set with `passage`, so it has no places or files |
| `bad_request` | The request has both forms of something, neither, part of a place, or `width` with `passage` |

### Withdrawals and closing early
If someone drops out, the examiner withdraws their code, whether or not it was used. Doing so again
changes nothing, and once the marks are final it gets 409 `final`. The code is then refused just as
a used one is, and its candidate's report gets 409 `withdrawn`. A report that was already sealed is
still marked and counts toward queries, and its candidate gets their own result.

A trial closes early only if everyone who isn't withdrawn has reported, and there's at least one
such person. Otherwise the request gets 409 `reports_due`.

A candidate's view has `is_withdrawn`, and the examiner's has the number `withdrawn`. They still
count in `invited`, `entered`, `reported` and the limit of 200. They stay in `candidates` until the
marks are final, since a row that vanished would show the examiner whose it was.

## What's proved, and what's only tested
The proofs take the store, sign-in and the system's random numbers on trust. Those about routes say
what can't happen. That a proper request is accepted is only tested.

### Copies and files
Each copy is **checked as it's saved,** to see that it's fair, fits its lines and is unlike the
rest. It's **proved** that:
- A copy that passes has the trial's number of each kind of mistake, each of which really is of that
  kind. There's a space between any two, and every other cell is the original's.
- Given where the original's lines start and end, such a copy has the same pages and lines, and none
  is longer than the width. A place is converted by counting from the start of its line.
- No route gives one copy to two members.

It's **only tested** that planting finds a fair copy for any passage that was accepted. It tries at
random, so it could give up on a tiny passage with a rare copy left. Reading and writing files is
only tested too, as is that each route uses the right layout, the original's or the copy's.

### Marks
It's **proved** that:
- Corrections are applied exactly when they're inside the copy, don't overlap and leave at most
  6,000 cells, and each replaces just the cells that it covers. A whole file leaves just the passage
  that's read from it. The text that's taken from any report has a cell that isn't blank.
- If a report undoes some or all of its mistakes **and changes nothing else,** then just those count
  as repaired, each earns 2, and there's no false alarm.
- Before any ruling, no text but the original has every mistake repaired and no false alarm.

Given what each report is read as having found, repaired and flagged, and how it left each word,
it's also **proved** that:
- The counts and the score follow the table above, and a word is queried exactly when enough reports
  flagged it, as described there. A suggestion is shown only if two candidates made it.
- Candidates who hand in the same text have the same number of upheld flags.
- Ruling the original wrong never lowers a score.
- Closing takes its queries from all of the trial's reports. Closing and finalizing each mark every
  report, under the rulings that the trial then has.

These are **only tested:**
- Reading a report that changes anything else, which includes both rules on credit. That's tried on
  generated changes, and against a search of every way to read short texts.
- That candidates who mend a fault in the original are counted at the same word and get the same
  score, within the limits above.
- That a correction leaves the same text by position, by place or in a file, and that a refused
  report isn't sealed.
- That each report is marked against its own copy and the examiner's rulings, and that the views
  show each candidate with their own name and marks, best first.

### Stages and withdrawals
It's **proved** that, on every route:
- A trial's passage and closing time never change. It's allowed to close early exactly when everyone
  who isn't withdrawn has reported, and there's at least one such person.
- A report is saved only by its candidate, before closing. Its text and time never change, it's
  never removed, and it gains its comparison once.
- Only the examiner makes a trial final, with a ruling on every query. Final marks never change.
- Only the examiner withdraws an invitation, before the marks are final, and nothing undoes it.
  Nobody then enters with it, and its candidate hands in no report.

It's also **proved** that the final `candidates` has everyone who entered and wasn't withdrawn, and
nobody who was. The limit of 1,000 trials is **checked** at each change.

It's **only tested** that closing happens on time, that a code leads to its own invitation, and that
each request gets the right refusal. So are races, crashes, disk faults, older data, a rush of
reports, and the largest trial and files.

### Secrets
It's **proved** that:
- `POST /trials` saves a trial only if the request's key has the same SHA-256 hash as the service's.
- A name can't be read until the trial is final, nor a report until it has closed, except through
  that candidate's own entry. The store's rules and the job that compares a report also read it.
- The examiner's view lists nobody while the trial is open, and has no name until it's final. Of the
  invitations, copies, accounts and reports, it shows only their number, apart from the queries and
  marks that closing saves. Until it's final, it shows how many were withdrawn, and not which.
- The alias that the examiner knows a candidate by is 8 random bytes, drawn apart from their code.
- A candidate's view takes nothing from anyone else's name, copy, report, marks or withdrawal.

It's **only tested** that the key is read from `EXAMINER_KEY`, that it's in no reply, log or file,
and that no other route lets a stranger set a trial. So is that each view reaches the right caller,
and that each invitation gets its alias in that way. That no other reply gives away a name, a
member, a report, another member's trial or whether a code was used is only tested too.

**Nothing hides** how long a reply takes, or what an examiner can work out from a very small trial
or from its counts. A trial has no minimum size, and closing early shows that everyone who isn't
withdrawn has reported, so the examiner knows whose a lone report is. An examiner with a second
account can also try a code while the trial is open, though that spends it if it was unused.
