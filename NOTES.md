# Notes

## What must always hold

1. Nobody is given a test of a puzzle whose secret they or a teammate have seen.
2. What a test has shown someone is recorded and never forgotten, even if they abandon it or leave.
3. No assignment drops another puzzle below its reserve of fresh solvers unless an editor consented.
4. Of the tests that a team may take, it gets one that spoils the fewest future tests.
5. Editors are warned of every puzzle that is running out of fresh solvers.
6. A volunteer sees only the puzzles that they were assigned and the hints that they took, and only
   a hunt's editors can change its puzzles.
7. An editor who steps down has seen every secret listed so far.
8. Only an editor can undo a refusal of consent, by granting it.
9. No report is accepted for a test once one of its solvers has been made an editor, or has had a
   leak recorded of a secret that the test's own revision relies on, unless that leak was taken back
   before the test began.
10. No grant lets a test break a puzzle's reserve if that puzzle was revised, or its reserve raised,
    after the grant was given.
11. When `FOUNDERS` is set, nobody else founds a hunt.
12. No test begins with a team that doesn't fit its puzzle, whatever was granted.
13. No team larger than a puzzle's minimum, by testing it, leaves it too few fresh solvers for its
    remaining tests without an editor's consent.
14. Editors are warned of every unfinished puzzle with fewer fresh teams than future tests.
15. Only a hunt's editor can take back a leak.
16. Taking back a leak changes nobody else's record, and no secret that it doesn't name.
17. No revision loses its predecessor's `reveals` or `hints` by leaving the field out.
18. Without an editor's consent, no test lowers another unfinished puzzle that has a reserve to fewer
    fresh solvers than its smallest team.
19. No retry is done twice, or shows someone what a change of their role has put out of their reach.
    What happens in one hunt never changes the answer to a retry in another, except that when memory is
    short, a retry of a write with a large answer may get 409 `already_done`.

## Other rules

- Editors never test. A hunt always keeps an editor.
- `FOUNDERS` can't list a name that has a comma. As on every route, a bad body gets 400 before any
  403, though a revision that breaks rule 17 is refused only once its sender is known to be an editor.
- An `Idempotency-Key` belongs to an account, so using one for a different write gets 409 `key_reused`,
  even in another hunt. A write that was refused runs again. A retry of `POST /hunts` goes by your role
  in the hunt that it founded, whatever `FOUNDERS` now is.
- An answer to a write in a hunt may have the header `x-role-changes`, which clients can ignore.
- For a day after the upgrade to rule 19, answers that the older version withheld stay withheld, and an
  editor's retry of having stepped down before it gets 403 or 404.
- An editor may add an account to a hunt by its name, and anyone may leave. Accounts can't be deleted.
- Anyone who is or was in a hunt can be named there for a role, a leak or a retraction. Names match as
  at login.
- An account whose name looks like an email address can log in and found a hunt. In a hunt that it was
  never in, it's treated as if it didn't exist, since nobody has confirmed that the address is theirs.
- Your teammates are those in your team when you claim. A volunteer is in one team at most, and a team
  always tests together. What a former teammate has seen doesn't count against you.
- A volunteer in no team is a team of one. Editors and those who were removed are in no team.
- A puzzle's range of team sizes is checked as a test begins, so changing it leaves open tests alone.
  Fresh solvers, reserves, costs and ties count everyone, whether or not their team fits.
- `team_too_large` and `team_too_small` don't ask whether the test would need consent, or was refused.
- Every test is a fresh one. There are no fact checks by spoiled solvers.
- A puzzle's own secrets are those that it relies on. Knowing one that it only reveals doesn't rule
  you out, so someone who solved the early puzzles can still test the final.
- A puzzle's answer is a secret like any other, so it's protected only if editors list it. If they
  left a secret off a revision, they record a leak for those who tested it. That can be taken back
  like any other leak.
- Taking back a secret that a test also showed the person, or that was listed by the time that they
  stepped down as an editor, gets 200 with it still in `seen`, whichever came first. The others that
  the retraction names come off.
- Taking back a leak reopens no test that it abandoned, and leaves the counts in a request for consent
  as they were.
- An editor's leak can be taken back, even by that editor. Rule 7 still applies when they step down.
- Someone who tested an earlier revision may test a later one that relies on nothing they've seen.
- If a revision leaves out both `reveals` and `hints`, and may leave out neither, the error's `field`
  is `reveals`. Any other fault in its body is reported first, and the limit on revisions afterward.
- A test keeps its revision and title if the puzzle changes meanwhile.
- A volunteer has one open test at most. Tests never expire, but one is abandoned once none of its
  solvers is a volunteer.
- An open test is abandoned in the change that spoils a solver as in rule 9, though it has shown them
  that secret already, or they've left the team or the hunt. Any other leak leaves it open, and a test
  that's over stays as it is.
- An abandoned test doesn't count toward those that a revision needs. One reported as unsolved does.
- Nobody may join a team while they or it has an open test. Someone who leaves a team stays a solver
  of its open test, and counts as seeing the hints that the others take.
- Hints are taken in order. For costs, reserves and warnings, every hint of a test counts as taken
  until that test is over.
- When tests spoil equally many, the puzzle with the fewest fresh solvers goes first, and then the
  oldest.
- Someone with a spoiled teammate is still a fresh solver, though theirs isn't a fresh team. A team
  that's testing is fresh for any puzzle that its test and all of that test's hints leave unspoiled.
- A team needs no consent to use up the tested puzzle's own reserve. That counts in the test's cost,
  as README.md says. A team of just the puzzle's minimum needs none for its later tests either.
- Lowering a puzzle that's already below its reserve needs consent. A test that costs it nobody
  doesn't.
- A draft keeps its reserve, and a puzzle that's done doesn't. Leaks and departures need no consent.
- Consent is for one revision and exactly those solvers, and leaves each puzzle at least the fresh
  solvers that the request showed. It covers no shortfall that it doesn't list, lapses while its editor
  isn't one, and doesn't hold a place in the queue. A refused request isn't made again, though an
  editor may still grant it. Its test may be handed out anyway once it needs no consent.
- A request's shortfalls are in the order of their puzzles, oldest first, the tested one among them.
- A waiting request is withdrawn when one of its solvers begins a test, asks for another, or changes
  team or role. For a volunteer in no team, `DELETE /me/team` gets 204 and changes nothing.
- A waiting or granted request is withdrawn by these changes to a puzzle, and no others. It's then in
  no list, deciding it gives 404, and the next claim is judged afresh.
  - The puzzle to be tested is revised, becomes done, or gets a new range that the team doesn't fit.
  - That puzzle is among its own shortfalls, and has `min_solvers`, `tests_per_revision` or
    `expected_revisions` raised, even if another is lowered.
  - A puzzle among its shortfalls, even the one to be tested, is revised, has `reserve` raised, or
    has `min_solvers` raised so that its reserve counts as more than it did.
- Refused and used requests stay. A later grant of a refused one is like any other, and is for the
  counts that it first showed, even if the puzzles have changed since.
- Data from before rules 9 and 10 keeps its open tests and its requests, and only later changes end
  them. An editor can record a leak again, or refuse an old grant. The exception is a test with an
  editor among its solvers: its report gets 409 `test_over`, and it holds its place until it's
  abandoned, as it is if that editor steps down.
- A request from before rule 18 stays, and its grant covers only the shortfalls that it lists.
- A puzzle from before rule 12 is for teams of 1 to 20.
- Whatever someone had seen before rule 15 stays on their record, even if its leak is recorded again.
- An account may found 20 hunts. A hunt may have 1,000 people (counting those removed), 2,000
  secrets, 500 puzzles and 10,000 requests for consent. A team may have 20 members.
- A puzzle may have 50 revisions, each wanting up to 100 tests. A revision relies on 1 to 20 secrets,
  and may have 20 hints that reveal 10 each.
- A title may have 120 characters. A secret's name may have 64 bytes, a puzzle 20,000, a hint 2,000
  and feedback 10,000. A time is 1 to 100,000 minutes.
- A request's body may have 512 KiB, counting JSON's escapes as they're sent. A larger one gets 413.
