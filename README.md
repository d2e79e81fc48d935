# Fresh Eyes for Puzzles

A test-solving queue for puzzle hunts, as an HTTP service. It remembers which secrets each volunteer
has seen, hands out the test that spoils the fewest future ones, and warns editors when a puzzle is
running out of fresh solvers.

    stet build
    tmp/main

It listens on `HOST` and `PORT` (127.0.0.1:8080), and keeps its data in the folder `DATA` (data/).
Set `HOSTS` to the names that it's served under.

## A first test

```sh
post() { curl -s "127.0.0.1:8080$2" ${1:+-H "Authorization: Bearer $1"} --json "${3-}"; }
field() { python3 -c "import json, sys; print(json.load(sys.stdin)['$1'])"; }

eve=$(post "" /join '{"name": "eve", "password": "a long password"}' | field token)
ann=$(post "" /join '{"name": "ann", "password": "another password"}' | field token)

# Eve founds a hunt with two puzzles. The final gives away the other's answer.
hunt=/hunts/$(post $eve /hunts '{"name": "Winter Hunt"}' | field id)
post $eve $hunt/people '{"name": "ann", "role": "volunteer"}'
post $eve $hunt/secrets '{"secrets": ["morse", "dots answer", "acrostic"]}'
post $eve $hunt/puzzles '{"title": "Final", "content": "Read down.",
  "relies_on": ["acrostic"], "reveals": ["dots answer"]}'
post $eve $hunt/puzzles '{"title": "Dots", "content": "... --- ...",
  "relies_on": ["morse", "dots answer"], "hints": [{"text": "Listen."}]}'

# Ann gets Dots first, since the final would spoil it for her.
test=$hunt/tests/$(post $ann $hunt/tests | field id)
post $ann $test/report '{"minutes": 12, "solved": true}'
curl -s 127.0.0.1:8080$hunt/warnings -H "Authorization: Bearer $eve"
```

## How tests are chosen

- A volunteer is **fresh** for a puzzle if they've seen no secret that its latest revision
  `relies_on`. Once they're handed it, they have seen those and all that it `reveals`. Each hint that
  they take may reveal more.
- A puzzle's **future tests** are those that its latest revision still needs, and those of the
  revisions that are still expected.
- A claim is for the volunteer and their whole team. Of the puzzles that need a test and that they're
  all fresh for, they get the one that **spoils the fewest future tests** of other puzzles, counting
  each such test once for each solver who could no longer take it.
- A test that would drop another puzzle below its **reserve** is passed over. If only such tests are
  left, the claim asks the editors for consent, and the team claims again once they've granted it.
- A puzzle is `running_low` once it has no more fresh solvers than its reserve plus its future tests.
  Then it's `below_reserve`, and at last has `none_left`.

## Routes

`POST /join` and `POST /login` take a `name` and a `password`, and return a bearer `token`, which
`POST /logout` ends. `POST /hunts` founds a hunt with a `name`, and `GET /hunts` lists yours. The
rest are under `/hunts/:hunt`.

| For editors | |
|-|-|
| `GET /people` | Everyone, and what they've seen |
| `POST /people` | Gives the account `name` a `role`: `editor`, `volunteer` or `removed` |
| `GET`, `POST /secrets` | The hunt's `secrets`. List each one before anything names it |
| `POST /leaks` | Records that `name` learned these `secrets` outside a test |
| `GET`, `POST /puzzles` | A new puzzle has the fields of a plan and of its first revision |
| `PATCH /puzzles/:id` | Changes the plan: `title`, `stage` (`draft`, `testing` by default, or `done`), `reserve` (2), `tests_per_revision` (2) and `expected_revisions` (1, in all) |
| `POST /puzzles/:id/revisions` | A revision: `content`, `relies_on`, and optionally `reveals` and `hints`, each with `text` and `reveals` |
| `GET /puzzles/:id/revisions/:number` | One revision, counting from 1 |
| `GET /puzzles/:id/tests` | The puzzle's tests, with their times and feedback |
| `GET /supply` | Each unfinished puzzle's fresh solvers and future tests |
| `GET /warnings` | The same for those that are running out, most urgent first |
| `GET /consents` | Requests that are waiting, or `?status=granted`, `refused` or `used` |
| `PUT /consents/:id` | A `decision`: `grant` or `refuse` |

| For volunteers | |
|-|-|
| `POST`, `PUT`, `GET`, `DELETE /me/team` | Forms a team, joins one by its `id`, shows yours or leaves it |
| `POST /tests` | Claims a test: 201 with the puzzle, 202 if it awaits consent, or 409 |
| `PUT /tests/:id/hints/:number` | Takes a hint, counting from 1 |
| `POST /tests/:id/report` | Ends it with `minutes`, `solved` and optional `feedback` |
| `POST /tests/:id/abandon` | Gives it up. Editors may do this too |
| `GET /tests`, `GET /tests/:id` | Your tests. Editors see everyone's |
| `DELETE /me` | Leaves the hunt |

A list is `{"items": […]}`. If it has a `next`, pass that as `?from=` for more. An error has an
`error` code and a `message`. Send an `Idempotency-Key` header to make a write safe to retry.
NOTES.md has the limits.

## What's proved and what's tested

Proved of every change that any route can save, trusting the server library's store and sign-in:
- A test goes only to solvers who aren't on record as having seen a secret that it relies on.
- The secrets of a test, and of each hint that's taken, are recorded for all of its solvers. Nothing
  that's recorded as seen is ever erased.
- Only a hunt's editors change its secrets and puzzles, give other people roles, or grant or refuse
  consent. A revision never changes.

Proved of the planner, for the puzzles, solvers and consents that it's given. Gathering those from
the stored hunt is only tested.
- It assigns a test whenever one is open, fresh for the team, and breaks no reserve by more than was
  granted. It assigns only such a test, and none of them spoils fewer future tests.
- It has a warning for just those puzzles that want solvers and are running low, or worse.

Checked at every change, but not proved: a test goes to whole teams of volunteers, it breaks no
reserve without consent when the stored rows are counted again, and it never changes once it's over.

Only tested: who may read what, which consent is asked for and what editors are shown of it, each
warning's level, claims made at the same time, and crashes. Random hunts are played against a slow
model, and a hunt at its limits against the built server.
