# Notes

There are no open questions.

## What must always hold

1. Nobody is given a test of a puzzle whose secret they or a teammate have seen.
2. What a test has shown someone is recorded and never forgotten, even if they abandon it or leave. An
   editor who steps down has seen every secret listed so far.
3. Without an editor's consent, no test drops another unfinished puzzle below its reserve of fresh
   solvers, and any reserve above 0 is at least that puzzle's smallest team. Nor does a team larger than
   a puzzle's minimum, by testing it, leave it too few fresh solvers for its later tests.
4. No grant lets a test break a puzzle's reserve if that puzzle was revised, or its reserve raised,
   after the grant was given.
5. No test begins with a team that doesn't fit its puzzle, whatever was granted.
6. Of the tests that a team may take, it gets one that spoils the fewest future tests.
7. Editors are warned of every unfinished puzzle that is running out of fresh solvers, or has fewer
   fresh teams than future tests.
8. No report is accepted for a test once one of its solvers has been made an editor, or has had a leak
   recorded of a secret that the test's own revision relies on, unless that leak was taken back before
   the test began.
9. A volunteer sees only the puzzles that they were assigned and the hints that they took.
10. Only a hunt's editors can change its puzzles, take back a leak, or undo a refusal of consent, which
    they do by granting it.
11. Taking back a leak changes nobody else's record, and no secret that it doesn't name.
12. No revision loses its predecessor's `reveals` or `hints` by leaving the field out.
13. When `FOUNDERS` is set, nobody else founds a hunt.
14. No retry is done twice, or shows someone what a change of their role has put out of their reach.
    What happens in one hunt never changes the answer to a retry in another, except that when memory is
    short, a retry of a write with a large answer may get 409 `already_done`.

## Other rules

### People and teams

- Editors never test. A hunt always keeps an editor.
- An editor may add an account to a hunt by its name, and anyone may leave. Accounts can't be deleted.
- Anyone who is or was in a hunt can be named there for a role, a leak or a retraction. Names match as
  at login. `FOUNDERS` can't list a name that has a comma.
- An account whose name looks like an email address can log in and found a hunt. In a hunt that it was
  never in, it's treated as if it didn't exist, since nobody has confirmed that the address is theirs.
- A volunteer is in one team at most. Editors and those who were removed are in none. For a volunteer in
  no team, `DELETE /me/team` gets 204 and changes nothing.
- Your teammates are those in your team when you claim. What a former teammate has seen doesn't count
  against you.
- Nobody may join a team while they or it has an open test. Someone who leaves a team stays a solver of
  its open test, and counts as seeing the hints that the others take.

### Secrets and leaks

- If editors left a secret off a revision, they record a leak for those who tested it.
- Any leak can be taken back, even an editor's own. If some of the secrets that a retraction names have
  to stay, the others still come off.

### Tests

- Every test is a fresh one. There are no fact checks by spoiled solvers.
- Knowing a secret that a puzzle only reveals doesn't rule you out, so someone who solved the early
  puzzles can still test the final. Nor does having tested an earlier revision, if the latest relies on
  nothing that you've seen.
- When tests spoil equally many, the puzzle with the fewest fresh solvers goes first, and then the
  oldest.
- `team_too_large` and `team_too_small` don't ask whether the test would need consent, or was refused.
- A test keeps its revision and title if the puzzle changes meanwhile, and stays open if its team no
  longer fits.
- A volunteer has one open test at most. Tests never expire, but one is abandoned once none of its
  solvers is a volunteer.
- A leak or a promotion that spoils a solver abandons their open test even if it has shown them that
  secret already, or they've left the team or the hunt. Any other leak leaves it open, and a test that's
  over stays as it is.
- An abandoned test doesn't count toward those that a revision needs. One reported as unsolved does.
- Hints are taken in order.

### Counting fresh solvers

- Fresh solvers, reserves, costs and ties count every volunteer, even one whose team doesn't fit or has a
  spoiled member.
- For costs, reserves, warnings and fresh teams, every hint of a test counts as taken until that test is
  over.
- A draft keeps its reserve, and a puzzle that's done doesn't.

### Consent

- A team needs no consent to use up the tested puzzle's own reserve, or for a test that costs a puzzle
  below its reserve nobody. Leaks and departures need none either.
- Consent is for one revision and exactly those solvers, and leaves each puzzle at least the fresh
  solvers that the request showed. It covers no shortfall that it doesn't list, lapses while its editor
  isn't one, and doesn't hold a place in the queue.
- A refused request isn't made again, but its test may be handed out once it needs no consent. An editor
  may still grant it. That grant is like any other, and is for the counts that the request first showed,
  even if the puzzles have changed since.
- A request's shortfalls are in the order of their puzzles, oldest first, the tested one among them.

### Refusals and retries

- A bad body gets 400 before any 403. But a revision that leaves out `reveals` or `hints` when it may not
  is refused only once its sender is known to be an editor. Any other fault in its body is reported first,
  and the limit on revisions afterward. If it leaves out both, the error's `field` is `reveals`.
- An `Idempotency-Key` belongs to an account, so using one for a different write gets 409 `key_reused`,
  even in another hunt. A write that was refused runs again.
- A retry of `POST /hunts` goes by your role in the hunt that it founded, whatever `FOUNDERS` now is.
- An answer to a write in a hunt may have the header `x-role-changes`, which clients can ignore.

### Limits

- An account may found 20 hunts. A hunt may have 1,000 people (counting those removed), 2,000 secrets,
  500 puzzles and 10,000 requests for consent. A team may have 20 members.
- A puzzle may have 50 revisions, each wanting up to 100 tests. A revision relies on 1 to 20 secrets, and
  may have 20 hints that reveal 10 each.
- A title may have 120 characters. A secret's name may have 64 bytes, a puzzle 20,000, a hint 2,000 and
  feedback 10,000. A time is 1 to 100,000 minutes.
- A request's body may have 512 KiB, counting JSON's escapes as they're sent. A larger one gets 413.
- A list that comes in pages takes a `limit` of 1 to 200, which is 50 by default. Tests are listed newest
  first.

### Older data

- Data from before spoiled tests were abandoned and outdated requests withdrawn keeps its open tests and
  its requests, and only later changes end them. An editor can record a leak again, or refuse an old
  grant. The exception is a test with an editor among its solvers: its report gets 409 `test_over`, and it
  holds its place until it's abandoned, as it is if that editor steps down.
- A puzzle from before `min_solvers` and `max_solvers` is for teams of 1 to 20.
- Whatever someone had seen before leaks could be taken back stays on their record, even if its leak is
  recorded again, since older data doesn't say how a secret was learned.
- A request from before a reserve counted as at least `min_solvers` stays, and its grant covers only the
  shortfalls that it lists.
- For a day after the upgrade that made retries go by each hunt's own roles, answers that the older
  version withheld stay withheld, and an editor's retry of having stepped down before it gets 403 or 404.
