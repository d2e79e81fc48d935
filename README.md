# Fresh Eyes for Puzzles

This is a test-solving queue for puzzle hunts, run as an HTTP service. Once someone has seen a puzzle's
trick, they can never test it fairly again. So editors list the secrets that each puzzle relies on and
reveals, and the service remembers which of them each volunteer has seen. It hands out the test that
spoils the fewest future ones, and warns editors when a puzzle is running out of fresh solvers.

## Running it

    stet build
    tmp/main

It listens on `HOST` and `PORT` (127.0.0.1:8080), and keeps its data in the folder `DATA` (data/).
Set `HOSTS` to the names that it's served under.

**Back up before upgrading:** stop the server, and copy its `DATA` folder. A newer version opens older
data, but the older version may then refuse it.

Set `FOUNDERS` to the accounts that may found hunts, as in `FOUNDERS="ann, bob"`. Names match as they
do at login, and anyone else gets 403 `not_a_founder`. If it's empty, nobody may. If it's unset, anyone
may, and a stranger's hunts can fill the server's memory. It's read at each start, and changes nothing
in hunts that exist. Sign-up stays open, so **have the founders sign up before strangers can reach the
server,** or a stranger could take one of their names.

## A first test

Start the server with no data, and run this in bash. It needs curl and Python.

```sh
get() { curl -s "127.0.0.1:8080$2" -H "Authorization: Bearer $1"; }
post() { curl -s "127.0.0.1:8080$2" ${1:+-H "Authorization: Bearer $1"} --json "${3-}"; }

# Prints these fields of a reply, or of each item in a list.
show() {
  python3 -c 'import json, sys
reply = json.load(sys.stdin)
for item in reply.get("items", [reply]): print(*(item[field] for field in sys.argv[1:]))' "$@"
}

eve=$(post "" /join '{"name": "eve", "password": "a long password"}' | show token)
ann=$(post "" /join '{"name": "ann", "password": "another password"}' | show token)

# Eve founds a hunt with one volunteer and two puzzles. Final gives away the answer to Dots.
hunt=/hunts/$(post $eve /hunts '{"name": "Winter Hunt"}' | show id)
post $eve $hunt/people '{"name": "ann", "role": "volunteer"}' | show name role
post $eve $hunt/secrets '{"secrets": ["morse", "dots answer", "acrostic"]}'
post $eve $hunt/puzzles '{"title": "Final", "content": "Read down.",
  "relies_on": ["acrostic"], "reveals": ["dots answer"]}' | show title stage
post $eve $hunt/puzzles '{"title": "Dots", "content": "... --- ...",
  "relies_on": ["morse", "dots answer"], "hints": [{"text": "Listen."}]}' | show title stage

# Ann claims a test, and reports her time. Eve then reads her warnings.
test=$hunt/tests/$(post $ann $hunt/tests | show id)
post $ann $test/report '{"minutes": 12, "solved": true}' | show title status
get $eve $hunt/warnings | show title warning fresh_solvers
```

It prints this:

```text
ann volunteer
Final testing
Dots testing
Dots reported
Dots none_left 0
Final below_reserve 1
```

The fourth line shows that Ann was handed Dots, though Final is older, since testing Final first would
have spoiled Dots for her. The last two are the warnings. Dots wants a second test, and has nobody left
to take it. Final has only Ann, and a puzzle's reserve is two solvers by default.

## How tests are chosen

A volunteer doesn't pick a puzzle. They claim a test, for themselves and their whole team, and the
service chooses it in three steps:

1. It finds the puzzles that need a test now, that the team fits, and that all of them are fresh for.
2. It passes over any test that would leave a puzzle short of fresh solvers, unless an editor has
   consented to that.
3. Of the rest, it hands out the one that spoils the fewest future tests.

If step 2 leaves nothing, the claim asks the editors for consent, and the team claims again once they've
granted it.

### Who may take a test

A volunteer is **fresh** for a puzzle if they've seen no secret that its latest revision `relies_on`.
Once they're handed it, they have seen those and all that it `reveals`. Each hint that they take may
reveal more. So editors should **list a puzzle's own answer under `relies_on`.** If it's only under
`reveals`, nothing protects the puzzle from a final that gives it away.

A team **fits** a puzzle if its size is from `min_solvers` to `max_solvers`. A volunteer in no team is a
team of one.

A team with nothing to take or ask for gets 409. The code is `team_too_large` if it's above the maximum
of a puzzle that needs a test and that it's fresh for, or else `team_too_small` if it's below the minimum
of one, or else `nothing_to_test`.

An open test is abandoned at once if one of its solvers is made an editor, or has a leak recorded of a
secret that its revision relies on. That frees its place for someone fresh.

### When a test needs consent

A puzzle's **reserve** is how many fresh solvers are kept for it, and 0 means none. Any other counts as
at least its `min_solvers`. That count is the `reserve` in supply, warnings and shortfalls, while the
plan shows what you set. **A reserve doesn't promise enough solvers for every future test, or that
they're teamed to fit,** so watch the warnings.

A test needs consent if it has a **shortfall**, of which there are two kinds:
- It would drop another puzzle below its reserve, or further below it.
- The team is larger than the tested puzzle's minimum, and would leave that puzzle fewer fresh solvers
  than `min_solvers` for each of its later tests.

### What a test spoils

A puzzle's **future tests** are those that its latest revision still needs, and those of the revisions
that are still expected. A test spoils each of them once for each solver who could no longer take it.
The tested puzzle's own later tests count too, but not for the one solver whom any test of it would use
up.

### When a request for consent is withdrawn

A request that's only waiting is withdrawn when one of its solvers begins a test, asks for another, or
changes team or role. One that's waiting or granted is withdrawn by these changes to a puzzle, and by no
others:

| The puzzle | The change |
|-|-|
| The one to be tested | It's revised, becomes done, or gets a new range of sizes that the team doesn't fit |
| Any among the shortfalls | It's revised, or has its reserve raised, either as it's set or as it counts |
| The one to be tested, if it's among the shortfalls | Its `min_solvers`, `tests_per_revision` or `expected_revisions` is raised, even if another is lowered |

A withdrawn request is in no list, deciding it gets 404, and the next claim is judged afresh. If a team
has to ask about the same test again, on other terms or because a grant has lapsed, the new request
replaces the old one. A refused or used request is never withdrawn.

## Warnings

A puzzle's **fresh teams** are those that fit it and have only fresh solvers, even if they're testing.
An unfinished puzzle with a reserve or future tests gets the first of these warnings that applies:

| Warning | The puzzle has |
|-|-|
| `none_left` | No fresh solvers |
| `below_reserve` | Fewer fresh solvers than its reserve |
| `too_few_teams` | Fewer fresh teams than future tests |
| `running_low` | No more fresh solvers than its reserve, plus `min_solvers` for each future test |

## Revising a puzzle

If the latest revision has any `reveals` or `hints`, a new one that leaves that field out gets 400. Send
`[]` to clear it. That check doesn't reach inside hints: **a hint that's sent without its own `reveals`
reveals nothing,** whatever the last revision's hints revealed.

## Taking back a leak

Any editor can take back a leak that was recorded by mistake, and from then on the hunt goes by the
corrected record. Tests and requests for consent stay as they are, so a test that the leak abandoned
stays abandoned.

**Check `seen` in the reply.** It's 200 even if a secret has to stay there, as these do:
- One that a test or a hint showed the person, before or after the leak.
- One that was listed by the time that they stepped down as an editor.
- One that was on their record before the upgrade that added retractions, as NOTES.md explains.

## Routes

`POST /join` and `POST /login` take a `name` and a `password`, and return a bearer `token`, which
`POST /logout` ends. `POST /hunts` founds a hunt with a `name`, and `GET /hunts` lists yours.
`GET /healthz` needs no token, and gets 200 while the server is ready. The rest are under
`/hunts/:hunt`.

| For editors | |
|-|-|
| `GET /people` | Everyone, and what they've seen |
| `POST /people` | Gives the account `name` a `role`: `editor`, `volunteer` or `removed` |
| `GET`, `POST /secrets` | The hunt's `secrets`. List each one before anything names it |
| `POST /leaks` | Records that `name` learned these `secrets` outside a test |
| `POST /leaks/retract` | Takes back the leak of these `secrets` for `name`, and returns the person |
| `GET`, `POST /puzzles` | A new puzzle has the fields of a plan and of its first revision |
| `PATCH /puzzles/:id` | Changes the plan: `title`, `stage` (`draft`, `testing` by default, or `done`), `reserve` (2), `tests_per_revision` (2), `expected_revisions` (1, in all), `min_solvers` (1) and `max_solvers` (20). The last two are 1 to 20, and the minimum can't be above the maximum |
| `POST /puzzles/:id/revisions` | A revision: `content`, `relies_on`, and optionally `reveals` and `hints`, each with `text` and `reveals` |
| `GET /puzzles/:id/revisions/:number` | One revision, counting from 1 |
| `GET /puzzles/:id/tests` | The puzzle's tests, with their times and feedback |
| `GET /puzzles/:id/teams` | Every team's `members`, those of them who are `spoiled` for the puzzle, and whether it `fits` |
| `GET /supply` | Each unfinished puzzle's fresh solvers, fresh teams and future tests |
| `GET /warnings` | The same for those that are running out, most urgent first |
| `GET /consents` | Requests that are waiting, or `?status=granted`, `refused` or `used` |
| `PUT /consents/:id` | A `decision`: `grant` or `refuse` |

| For volunteers | |
|-|-|
| `POST`, `PUT`, `GET`, `DELETE /me/team` | Forms a team, joins one by its `id`, shows yours or leaves it |
| `POST /tests` | Claims a test: 201 with the puzzle, 202 if it awaits consent, or 409 |
| `PUT /tests/:id/hints/:number` | Takes a hint, counting from 1 |
| `POST /tests/:id/report` | Ends it with `minutes`, `solved` and optional `feedback` |
| `POST /tests/:id/abandon` | Gives it up. Editors may do this too |
| `GET /tests`, `GET /tests/:id` | Your tests. Editors see everyone's |
| `DELETE /me` | Leaves the hunt |

A list is `{"items": […]}`. If it has a `next`, pass that as `?from=` for more. An error has an
`error` code and a `message`. NOTES.md has the limits.

## Retries

Send an `Idempotency-Key` header to make a write safe to retry, with a new key for each write. For a
day, a retry gets the first answer, and the write isn't done again. In two cases it isn't done again, but
gets 409 `already_done` in place of that answer:
- **Your role in the write's own hunt has changed,** even if it has changed back, or that write changed
  it. Roles in other hunts don't matter, and a retry of `DELETE /me` always gets its 204.
- **Memory was short, and the answer was large.** Once the server's memory is half full, whichever hunts
  filled it, it stores no new answer of over 2,000 bytes.

## What's proved and what's tested

Each rule below has one of three labels:
- **Proved of every change** means that no route can save a change that breaks it, and it's checked again
  as each is saved. It limits what can happen, and doesn't promise that a request succeeds.
- **Proved of today's functions** means that it holds of the functions that today's routes call. A new
  route that went around one wouldn't be covered. That each route passes on the real caller, and replies
  with the function's answer, is only tested.
- **Only tested** means that tests try it, and nothing proves it. Among them, random hunts are played
  against a slow model, while teams, roles, puzzles and leaks change and requests wait.

The proofs are about what's on record: the secrets that editors listed, and who is recorded as having
seen them. **That the record matches what was sent is only tested.** That goes for a puzzle's plan,
secrets and hints, a person's role, a report, and whether an editor chose to grant or refuse.

The proofs also trust the server library's store and sign-in. They don't cover what an older version
saved (see NOTES.md), or a request that panics, which saves nothing.

### Hunts and roles

Proved of every change:
- A hunt is founded only by someone who passes the check against `FOUNDERS`.
- Only a hunt's editors give other people roles.
- A hunt's last editor stays one.

Only tested: reading `FOUNDERS` and matching its names, whom a name means, and counting a hunt's editors.

### Secrets and leaks

Proved of every change:
- The secrets of a test, and of each hint that's taken, are recorded for all of its solvers. An editor who
  steps down has seen every secret listed so far. None of that is ever erased, even by taking back a leak.
- Only a hunt's editors list its secrets, record a secret that someone's test didn't show them, or take
  one off their record.

Proved of today's functions:
- Each secret that a leak adds to someone's record is marked as leaked.
- Taking back a leak removes just the marked secrets that it names. It changes nobody else's record, and
  no role, team, test or request for consent.
- An editor is refused a retraction only if the person was never in the hunt or a secret isn't listed,
  and then nothing changes.

Only tested: finding the person by name, and that a secret stays marked as leaked until they're shown it.

### Puzzles and revisions

Proved of every change:
- Only a hunt's editors change its puzzles, and a revision never changes.

Proved of today's functions:
- No revision loses its predecessor's `reveals` or `hints` by leaving the field out, and one that's
  refused changes nothing.

Only tested: reading which fields were left out, and that no other revision is refused for this.

### Who gets which test

Proved of every change:
- A test goes only to the volunteer who claims it and their whole team, none of whom has by then seen a
  secret that it relies on.
- A test begins only with a team that fits its puzzle, whatever was granted.
- A test is of the latest revision of a puzzle that's in testing and has a place free.
- Only you can put yourself in a team, and you can't join one while you or it is testing.

Proved of today's functions:
- A team that isn't testing gets a test whenever some puzzle needs one, the team fits it and is fresh for
  it, and any shortfall has been granted. Of those puzzles, it gets one that spoils the fewest future
  tests.
- That count misses no future test that would be left without a fresh solver, supposing that each takes
  just one.

Only tested: how ties are broken, and the code of a claim's 409.

### Taking a test

Proved of every change:
- Only a test's solvers take its hints or report on it, while they're volunteers. It never changes once
  it's over.
- An open test is abandoned in the change that makes one of its solvers an editor, and no report is
  accepted while one of them is.

Proved of today's functions:
- A leak that's recorded abandons the person's open test just when that test's own revision relies on one
  of its secrets, and changes no other test.

### Reserves and consent

Proved of every change:
- A test needs consent to drop another unfinished puzzle below its reserve, or further below it. So
  without consent, no test lowers such a puzzle that has a reserve to fewer fresh solvers than its
  smallest team.
- A team larger than a puzzle's minimum needs consent to leave it too few solvers for its later tests.
- The consent has to be from someone who is still an editor, for that revision and that team, and to
  leave that few solvers.
- Only a hunt's editors grant or refuse, and a request's terms never change.
- A refused request stays refused until an editor grants it. A grant is used up only by its own test.
- A waiting or granted request never outlasts a change to a puzzle that should withdraw it. Only such a
  change, or its own solvers, can withdraw a grant, though an editor may still refuse it.

Proved of today's functions:
- A new request for consent is from a team that fits. It lists just its test's shortfalls, each with the
  number of fresh solvers that the puzzle would have left.

Only tested: which test editors are asked about, the `reserve` that a shortfall shows, when else a waiting
request is withdrawn, and that asking for what's already so withdraws none.

### Supply and warnings

Proved of today's functions:
- Each unfinished puzzle's fresh solvers, fresh teams, reserve and future tests are counted as described
  above, and it has just the warning that they call for. So it has one whenever it's short of fresh teams.

Only tested: the order of warnings, and a puzzle's list of teams.

### What a volunteer can see

Proved of today's functions:
- A test is shown only to editors and its solvers, with the revision that it began with and the hints that
  were taken.
- Anyone but an editor who asks for a test by its id learns nothing, even from a refusal, of what's in its
  other hints, other revisions, secrets or other people's tests.

Only tested: who may read through the other routes, and that a volunteer's lists and writes give nothing
away. The tests hide a draft, a hint that wasn't taken, a later revision, the names of secrets and another
solver's report. They don't compare how long a reply takes. Which test a volunteer gets, if any, does
depend on hidden puzzles, and an id shows when its puzzle or test was made.

### Retries, crashes and limits

Proved of every change:
- The count of changes to someone's role in a hunt moves just when that role changes.

Only tested: that a retry's answer goes by that count, on each route that writes to a hunt, while roles
change there and in another hunt. So are requests made at the same time, crashes, quotas, and a hunt at
its limits on the built server. No test checks what a retry gets when memory is short, or when an older
version stored its answer.
