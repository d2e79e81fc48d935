# Notes

## Open questions

- **What about spoils and grants in data from before rules 9 and 10?** It doesn't say when a leak was
  recorded or a puzzle was changed, so its open tests and its requests are kept, and only later
  changes end them. The exception is a test with an editor among its solvers: its report gets 409
  `test_over`, and it holds its place until it's abandoned, as it is if that editor steps down. An
  editor can record a leak again, or refuse an old grant. The alternative is to end them all, once.
- **May an editor add an account whose name looks like an email address?** It can log in, and found a
  hunt, but a role or a leak for it is refused as if it didn't exist. Taken as no, since nobody has
  confirmed that the address is theirs.

## What must always hold

1. Nobody is given a test of a puzzle whose secret they or a teammate have seen.
2. What a test has shown someone is recorded and never forgotten, even if they abandon it or leave.
3. No assignment drops another puzzle below its reserve of fresh solvers unless an editor consented.
4. Of the tests that a team may take, it gets one that spoils the fewest future tests.
5. Editors are warned of every puzzle that is running out of fresh solvers.
6. A volunteer sees only the puzzles that they were assigned and the hints that they took, and only
   a hunt's editors can change its puzzles.
7. An editor who steps down has seen every secret listed so far.
8. Only an editor can undo a refusal of consent, by granting it.
9. No report is accepted for a test once one of its solvers has been made an editor, or has had a
   leak recorded of a secret that the test's own revision relies on.
10. No grant lets a test break a puzzle's reserve if that puzzle was revised, or its reserve raised,
    after the grant was given.
11. When `FOUNDERS` is set, nobody else founds a hunt.

## Other rules

- Editors never test. A hunt always keeps an editor.
- `FOUNDERS` can't list a name that has a comma. As on every route, a bad body gets 400 before any
  403, and a retry with the same `Idempotency-Key` gets its first answer.
- An editor may add an account to a hunt by its name, and anyone may leave. Accounts can't be deleted.
- Your teammates are those in your team when you claim. A volunteer is in one team at most, and a team
  always tests together. What a former teammate has seen doesn't count against you.
- Every test is a fresh one. There are no fact checks by spoiled solvers.
- A puzzle's own secrets are those that it relies on. Knowing one that it only reveals doesn't rule
  you out, so someone who solved the early puzzles can still test the final.
- A puzzle's answer is a secret like any other, so it's protected only if editors list it. If they
  left a secret off a revision, they record a leak for those who tested it.
- Someone who tested an earlier revision may test a later one that relies on nothing they've seen.
- A test keeps its revision and title if the puzzle changes meanwhile.
- A volunteer has one open test at most. Tests never expire, but one is abandoned once none of its
  solvers is a volunteer.
- An open test is abandoned in the change that spoils a solver as in rule 9, though it has shown them
  that secret already, or they've left the team or the hunt. Any other leak leaves it open, and a test
  that's over stays as it is.
- An abandoned test doesn't count toward those that a revision needs. One reported as unsolved does.
- Nobody may join a team while they or it has an open test. Someone who leaves a team stays a solver
  of its open test, and counts as seeing the hints that the others take.
- Hints are taken in order. For costs, reserves and warnings, every hint of a test counts as taken
  until that test is over.
- When tests spoil equally many, the puzzle with the fewest fresh solvers goes first, and then the
  oldest.
- For reserves and warnings, someone with a spoiled teammate is still a fresh solver.
- A team needs no consent to use up the tested puzzle's own reserve. That counts in the test's cost,
  as README.md says.
- Lowering a puzzle that's already below its reserve needs consent. A test that costs it nobody
  doesn't.
- A draft keeps its reserve, and a puzzle that's done doesn't. Leaks and departures need no consent.
- Consent is for one revision and exactly those solvers, and leaves each puzzle at least the fresh
  solvers that the request showed. It lapses while its editor isn't one, and doesn't hold a place in
  the queue. A refused request isn't made again, though an editor may still grant it. Its test may be
  handed out anyway once it would break no reserve.
- A waiting request is withdrawn when one of its solvers begins a test, asks for another, or changes
  team or role.
- A waiting or granted request is withdrawn when the puzzle to be tested is revised or becomes done,
  or a puzzle among its shortfalls is revised or has its reserve raised. No other change to a puzzle
  withdraws it. It's then in no list, deciding it gives 404, and the next claim is judged afresh.
- Refused and used requests stay. A later grant of a refused one is like any other, and is for the
  counts that it first showed, even if the puzzles have changed since.
- An account may found 20 hunts. A hunt may have 1,000 people (counting those removed), 2,000
  secrets, 500 puzzles and 10,000 requests for consent. A team may have 20 members.
- A puzzle may have 50 revisions, each wanting up to 100 tests. A revision relies on 1 to 20 secrets,
  and may have 20 hints that reveal 10 each.
- A title may have 120 characters. A secret's name may have 64 bytes, a puzzle 20,000, a hint 2,000
  and feedback 10,000. A time is 1 to 100,000 minutes.
