# Planted Error Proofreading Trial

An HTTP service for hiring braille proofreaders by anonymous trial. An examiner supplies a correct
passage, and each candidate gets a different copy with mirrored cells, dropped dots, missing spaces
and doubled cells in equal numbers. The sealed reports are marked together at closing. The examiner
rules on any word that many candidates flagged, and only then sees the names.

## Running it

    stet build
    tmp/main

It listens on `HOST` and `PORT` (127.0.0.1:8080), and keeps its data in the folder `DATA` (data).
Behind a proxy, set `HOSTS` to the names that it answers to.

This takes one candidate through a trial. Each copy is different, so she retypes all of hers.

```sh
api() { curl -sS "127.0.0.1:8080$2" -H "Authorization: Bearer $1" ${3:+--json "$3"}; echo; }
field() { python3 -c "import json, sys; print(json.load(sys.stdin)['$1'])"; }
join() { curl -sS 127.0.0.1:8080/join -d "name=$1&password=a+long+password" | field token; }
eve=$(join eve); ann=$(join ann)
passage='⠞⠓⠑ ⠟⠥⠊⠉⠅ ⠃⠗⠕⠺⠝ ⠋⠕⠭ ⠚⠥⠍⠏⠎ ⠕⠧⠑⠗ ⠞⠓⠑ ⠇⠁⠵⠽ ⠙⠕⠛'

id=$(api $eve /trials '{"title": "Spring trial", "passage": "'"$passage"'",
  "mistakes_per_kind": 1, "closes_at": "2099-01-01T00:00:00Z"}' | field id)
code=$(api $eve /trials/$id/invitations '{}' | field code)
api $ann /entries '{"code": "'$code'", "name": "Ann Archer"}'
api $ann /entries/$id/report '{"corrections": [{"position": 0, "length": 43, "cells": "'"$passage"'"}]}'
api $eve /trials/$id/close '{}'
api $eve /trials/$id/finalize '{"rulings": []}'
api $ann /entries/$id
```

## Routes
Cells are Unicode braille, U+2800 to U+283F, and a plain space may be sent for the blank cell.
Positions count cells from 0. `:id` is always a trial's id. A refusal is `{"error", "message"}`.

| Route | Body | What it does |
|-|-|-|
| `POST /join`, `/login` | `name`, `password` | Returns the `token` that the other routes need. `POST /logout` ends it |
| `POST /trials` | `title`, `passage`, `mistakes_per_kind`, `closes_at` | Sets a trial, with the caller as its examiner |
| `POST /trials/:id/invitations` | | Returns a `code` for one candidate. It's shown only once |
| `GET /trials/:id` | | Shows the examiner the `stage`, and after closing, the `queries` and the `candidates`' marks |
| `POST /trials/:id/close` | | Closes ahead of `closes_at`, once everyone invited has reported |
| `POST /trials/:id/finalize` | `rulings`: a `position` and `original` (`right` or `wrong`) for each query | Makes the marks final, and shows the names |
| `POST /entries` | `code`, `name` | Enters a trial, and returns the candidate's copy as `passage` |
| `POST /entries/:id/report` | `corrections` | Seals the candidate's one report |
| `GET /entries/:id` | | Shows a candidate their copy and report, and once it's final, their `result` |
| `GET /trials`, `GET /entries` | | Lists the trials that the caller set or entered. Pass `next` back as `?from=` |

A trial's stage is `open`, then `review` from closing, and then `final`.

A correction puts `cells` in place of the `length` cells (1 if left out) at `position` in the copy as
it was handed out. So `{"position": 7, "length": 0, "cells": " "}` inserts a space, and
`{"position": 7, "cells": ""}` deletes a cell. Only the text that results is marked.

| In the marks | Counts | Points |
|-|-|-:|
| `finds` | Planted mistakes that were changed, rightly or not | 1 |
| `repairs` | Those of them that were restored | 1 more |
| `false_alarms` | Words that were changed where nothing was planted | -2 |
| `upheld_flags` | Such words where the original was ruled wrong, in place of the false alarm | 1 |
| `excused` | Mistakes that weren't restored, in words where the original was ruled wrong | 2 |

A trial may have 5,000 cells, 100 mistakes of each kind and 200 candidates, and a member may set
1,000 trials. NOTES.md has the other rules, and the choices that the spec left open.

## What's proved, and what isn't
**Proved,** taking the store and sign-in on trust:
- A trial's passage and closing time never change. It closes early only if it has as many reports as
  copies.
- A report is saved only by its candidate and before closing, and is never changed or removed.
- Only the examiner makes a trial final, with a ruling on every query. Final marks never change.
- A name can't be read until the trial is final, nor a report until it has closed, except through
  that candidate's own entry. That each route asks for the caller's entry is only tested.
- Given the reports' flags, a query is raised for each word that at least two of them, and at least
  a third, flagged. None is raised for a word that nobody flagged.
- A score is the sum of its counts at the points above, and ruling the original wrong never lowers
  one.

**Checked each time that a copy is saved:** it has the same number of each kind of mistake, no two
are in one word, and no other copy in the trial is the same.

**Only tested:**
- Applying corrections and telling finds, repairs and false alarms apart. That includes the credit for
  any correction that restores the original, which is tried on generated passages and against a
  search of every alignment.
- That planting always finds room in a passage that was accepted.
- That closing happens on time and marks every report, and that the rulings reach the marks.
- That no reply gives away a name, a report or another member's trial.
- Races, crashes and disk faults, and the largest trial, which test/largest.py runs.
