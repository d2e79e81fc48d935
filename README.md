# Fresh Eyes for Puzzles

A test-solving queue for puzzle hunts, as an HTTP service. It remembers which secrets each volunteer
has seen, hands out the test that spoils the fewest future ones, and warns editors when a puzzle is
running out of fresh solvers.

    stet build
    tmp/main

It listens on `HOST` and `PORT` (127.0.0.1:8080), and keeps its data in the folder `DATA` (data/).
Set `HOSTS` to the names that it's served under.

**Back up before upgrading:** stop the server, and copy its `DATA` folder. A newer version opens older
data, but the older version may then refuse it.

Set `FOUNDERS` to the accounts that may found hunts, as in `FOUNDERS="ann, bob"`. Names match as they
do at login, and anyone else gets 403 `not_a_founder`. If it's empty, nobody may. If it's unset, anyone
may, and a stranger's hunts can fill the server's memory. It's read at each start, and changes nothing
in hunts that exist. Sign-up stays open, so **have the founders sign up before strangers can reach the
server,** or a stranger could take one of their names.

## A first test

```sh
post() { curl -s "127.0.0.1:8080$2" ${1:+-H "Authorization: Bearer $1"} --json "${3-}"; }
field() { python3 -c "import json, sys; print(json.load(sys.stdin)['$1'])"; }

eve=$(post "" /join '{"name": "eve", "password": "a long password"}' | field token)
ann=$(post "" /join '{"name": "ann", "password": "another password"}' | field token)

# Eve founds a hunt with two puzzles. The final gives away the other's answer.
hunt=/hunts/$(post $eve /hunts '{"name": "Winter Hunt"}' | field id)
post $eve $hunt/people '{"name": "ann", "role": "volunteer"}'
post $eve $hunt/secrets '{"secrets": ["morse", "dots answer", "acrostic"]}'
post $eve $hunt/puzzles '{"title": "Final", "content": "Read down.",
  "relies_on": ["acrostic"], "reveals": ["dots answer"]}'
post $eve $hunt/puzzles '{"title": "Dots", "content": "... --- ...",
  "relies_on": ["morse", "dots answer"], "hints": [{"text": "Listen."}]}'

# Ann gets Dots first, since the final would spoil it for her.
test=$hunt/tests/$(post $ann $hunt/tests | field id)
post $ann $test/report '{"minutes": 12, "solved": true}'
curl -s 127.0.0.1:8080$hunt/warnings -H "Authorization: Bearer $eve"
```

## How tests are chosen

- A volunteer is **fresh** for a puzzle if they've seen no secret that its latest revision
  `relies_on`. Once they're handed it, they have seen those and all that it `reveals`. Each hint that
  they take may reveal more. So editors should **list a puzzle's own answer under `relies_on`.** If
  it's only under `reveals`, nothing protects the puzzle from a final that gives it away.
- A puzzle's **future tests** are those that its latest revision still needs, and those of the
  revisions that are still expected.
- A team **fits** a puzzle if its size is from `min_solvers` to `max_solvers`. A volunteer in no team
  is a team of one.
- A claim is for the volunteer and their whole team. Of the puzzles that need a test, that they fit and
  that they're all fresh for, they get the one that **spoils the fewest future tests**, counting each
  such test once for each solver who could no longer take it. A puzzle's own later tests count too, but
  not for the one solver whom any test of it would use up.
- A puzzle's **reserve** is how many fresh solvers are kept for it, and 0 means none. Any other counts
  as at least its `min_solvers`. That count is the `reserve` in supply, warnings and shortfalls, while
  the plan shows what you set. **A reserve doesn't promise enough solvers for every future test, or that
  they're teamed to fit,** so watch the warnings.
- A test is passed over if it has a **shortfall**. Either it would drop another puzzle below its
  reserve, or the team is larger than the tested puzzle's minimum and would leave it fewer fresh
  solvers than `min_solvers` for each of its **later tests**. If only such tests are left, the claim
  asks the editors for consent, and the team claims again once they've granted it.
- A team with nothing to take or ask for gets 409. The code is `team_too_large` if it's above the
  maximum of a puzzle that needs a test and that it's fresh for, or else `team_too_small` if it's below
  the minimum of one, or else `nothing_to_test`.
- A request that's waiting or granted is **withdrawn** when the puzzle to be tested is revised, is
  marked done or gets a range that the team doesn't fit, or when one among its shortfalls is revised or
  has its reserve raised, either as it's set or as it counts. If the puzzle to be tested is among them,
  raising its `min_solvers`, `tests_per_revision` or `expected_revisions` withdraws the request too.
- An open test is **abandoned** at once if one of its solvers is made an editor, or has a leak recorded
  of a secret that its revision relies on. That frees its place for someone fresh.
- A puzzle's **fresh teams** are those that fit it and have only fresh solvers, even if they're testing.
- A puzzle with a reserve or future tests gets the first **warning** that applies: `none_left`,
  `below_reserve`, `too_few_teams` if it has fewer fresh teams than future tests, or `running_low` if
  it has no more fresh solvers than its reserve plus `min_solvers` for each future test.

## Taking back a leak

Any editor can take back a leak that was recorded by mistake, and from then on the hunt goes by the
corrected record. Tests and requests for consent stay as they are, so a test that the leak abandoned
stays abandoned.

**Check `seen` in the reply.** It's 200 even if a secret has to stay there, as these do:
- One that a test or a hint showed the person, before or after the leak.
- One that was listed by the time that they stepped down as an editor.
- One that was on their record before the upgrade that added `POST /leaks/retract`. **Those older leaks
  can't be taken back,** even if they're recorded again, since older data doesn't say how a secret was
  learned.

## Routes

`POST /join` and `POST /login` take a `name` and a `password`, and return a bearer `token`, which
`POST /logout` ends. `POST /hunts` founds a hunt with a `name`, and `GET /hunts` lists yours. The
rest are under `/hunts/:hunt`.

| For editors | |
|-|-|
| `GET /people` | Everyone, and what they've seen |
| `POST /people` | Gives the account `name` a `role`: `editor`, `volunteer` or `removed` |
| `GET`, `POST /secrets` | The hunt's `secrets`. List each one before anything names it |
| `POST /leaks` | Records that `name` learned these `secrets` outside a test |
| `POST /leaks/retract` | Takes back the leak of these `secrets` for `name`, and returns the person |
| `GET`, `POST /puzzles` | A new puzzle has the fields of a plan and of its first revision |
| `PATCH /puzzles/:id` | Changes the plan: `title`, `stage` (`draft`, `testing` by default, or `done`), `reserve` (2), `tests_per_revision` (2), `expected_revisions` (1, in all), `min_solvers` (1) and `max_solvers` (20). The last two are 1 to 20, and the minimum can't be above the maximum |
| `POST /puzzles/:id/revisions` | A revision: `content`, `relies_on`, and optionally `reveals` and `hints`, each with `text` and `reveals`. If the latest revision has any `reveals` or `hints`, leaving that field out gets 400. Send `[]` to clear it. A hint that's sent without its own `reveals` reveals nothing, whatever the last revision's hints revealed |
| `GET /puzzles/:id/revisions/:number` | One revision, counting from 1 |
| `GET /puzzles/:id/tests` | The puzzle's tests, with their times and feedback |
| `GET /puzzles/:id/teams` | Every team's `members`, those of them who are `spoiled` for the puzzle, and whether it `fits` |
| `GET /supply` | Each unfinished puzzle's fresh solvers, fresh teams and future tests |
| `GET /warnings` | The same for those that are running out, most urgent first |
| `GET /consents` | Requests that are waiting, or `?status=granted`, `refused` or `used` |
| `PUT /consents/:id` | A `decision`: `grant` or `refuse` |

| For volunteers | |
|-|-|
| `POST`, `PUT`, `GET`, `DELETE /me/team` | Forms a team, joins one by its `id`, shows yours or leaves it |
| `POST /tests` | Claims a test: 201 with the puzzle, 202 if it awaits consent, or 409 |
| `PUT /tests/:id/hints/:number` | Takes a hint, counting from 1 |
| `POST /tests/:id/report` | Ends it with `minutes`, `solved` and optional `feedback` |
| `POST /tests/:id/abandon` | Gives it up. Editors may do this too |
| `GET /tests`, `GET /tests/:id` | Your tests. Editors see everyone's |
| `DELETE /me` | Leaves the hunt |

A list is `{"items": […]}`. If it has a `next`, pass that as `?from=` for more. An error has an
`error` code and a `message`. NOTES.md has the limits.

Send an `Idempotency-Key` header to make a write safe to retry, with a new key for each write. For a
day, a retry gets the first answer, whatever happens in other hunts. **If your role in the write's own
hunt has changed, it gets 409 `already_done` instead,** even if the role has changed back, or that write
changed it. Either way, the write isn't done again. A retry of `DELETE /me` always gets its 204.
Once the server's memory is half full, it stores no new answer of over 2,000 bytes, so a retry of such a
write may get 409 `already_done` too.

## What's proved and what's tested

The proofs are about what's on record: the secrets that editors listed, and who is recorded as having
seen them. **That the record matches what was sent is only tested.** That goes for a puzzle's plan,
secrets and hints, a person's role, a report, and whether an editor chose to grant or refuse.

The proofs also trust the server library's store and sign-in. They don't cover what an older version
saved (see NOTES.md), or a request that panics, which saves nothing.

**Proved of every change that any route can save,** and checked again as it's saved. These limit what
can happen, and don't promise that a request succeeds.
- A test goes only to the volunteer who claims it and their whole team, none of whom has by then seen
  a secret that it relies on. Only you can put yourself in a team, and you can't join one while you or
  it is testing.
- A test needs consent to drop another unfinished puzzle below its reserve, or further below it. So
  does a team larger than a puzzle's minimum, to leave that puzzle too few solvers for its later tests.
  The consent has to be from someone who is still an editor, for that revision and that team, and to
  leave that few solvers. So without it, no test lowers another unfinished puzzle that has a reserve to
  fewer fresh solvers than its smallest team.
- A test begins only with a team that fits its puzzle, whatever was granted.
- A test is of the latest revision of a puzzle that's in testing and has a place free. Only its
  solvers take its hints or report on it, while they're volunteers. It never changes once it's over.
- An open test is abandoned in the change that makes one of its solvers an editor, and no report is
  accepted while one of them is.
- The secrets of a test, and of each hint that's taken, are recorded for all of its solvers. An
  editor who steps down has seen every secret listed so far. None of that is ever erased, even by
  taking back a leak. Only a hunt's editor can record a secret that someone's test didn't show them, or
  take one off their record.
- Only a hunt's editors change its secrets and puzzles, give other people roles, or grant or refuse
  consent. A revision never changes, and nor do the terms of a request for consent.
- A hunt's last editor stays one. Counting its editors is only tested.
- A refused request stays refused until an editor grants it. A grant is used up only by its own test.
- A waiting or granted request never outlasts a change to a puzzle that should withdraw it (see "How
  tests are chosen"). Only such a change, or its own solvers, can withdraw a grant, though an editor may
  still refuse it.
- A hunt is founded only by someone who passes the check against `FOUNDERS`. Reading that setting and
  matching its names are only tested.
- The count of changes to someone's role in a hunt moves just when that role changes. That a retry's
  answer goes by this count is only tested.

**Proved of the functions that today's routes call.** A new route that went around one wouldn't be
covered. That each route passes on the real caller, and replies with the function's answer, is only
tested.
- A team that isn't testing gets a test whenever some puzzle needs one, the team fits it and is fresh
  for it, and any shortfall has been granted. Of those puzzles, it gets one that spoils the fewest future
  tests. That count misses no future test that would be left without a fresh solver, supposing that
  each takes just one.
- No revision loses its predecessor's `reveals` or `hints` by leaving the field out, and one that's
  refused changes nothing. Reading which fields were left out, and that no other revision is refused for
  this, are only tested.
- A leak that's recorded abandons the person's open test just when that test's own revision relies on
  one of its secrets, and changes no other test.
- Each secret that a leak adds to someone's record is marked as leaked. Taking back a leak removes just
  the marked secrets that it names. It changes nobody else's record, and no role, team, test or request
  for consent.
- An editor is refused a retraction only if the person was never in the hunt or a secret isn't listed,
  and then nothing changes. Finding the person by name is only tested.
- A new request for consent is from a team that fits. It lists just its test's shortfalls, each with
  the number of fresh solvers that the puzzle would have left.
- Each unfinished puzzle's fresh solvers, fresh teams, reserve and future tests are counted as described
  above, and it has just the warning that they call for. So it has one whenever it's short of fresh
  teams.
- A test is shown only to editors and its solvers, with the revision that it began with and the hints
  that were taken. Anyone but an editor who asks for a test by its id learns nothing, even from a
  refusal, of what's in its other hints, other revisions, secrets or other people's tests.

**Only tested:**
- Who may read through the other routes, and that a volunteer's lists and writes give nothing away.
  Scenes hide a draft, a hint that wasn't taken, a later revision, the names of secrets and another
  solver's report. They don't compare how long a reply takes. Which test a volunteer gets, if any,
  does depend on hidden puzzles, and an id shows when its puzzle or test was made.
- How ties are broken, which test editors are asked about, when else a waiting request is withdrawn,
  the code of a claim's 409, a puzzle's list of teams, the order of warnings, and that a secret stays
  marked as leaked until the person is shown it. Random hunts are played against a slow model, while
  teams, roles, puzzles and leaks change and requests wait.
- What a retry gets, on each route that writes to a hunt, while roles change there and in another hunt.
- Whom a name means, the `reserve` that a shortfall shows, and that asking for what's already so
  withdraws no request.
- Requests made at the same time, crashes, quotas, and a hunt at its limits on the built server.
