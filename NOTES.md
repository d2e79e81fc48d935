# Notes

## Open questions

- **Who is a teammate?** Taken as whoever is in your team when you claim a test. A volunteer is in
  one team at most, and a team always tests together. What a former teammate has seen doesn't count
  against you, or one team could spoil a whole hunt.
- **Which secrets are a puzzle's own?** Taken as those that it relies on. Knowing one that it only
  reveals doesn't rule you out, so someone who solved the early puzzles can still test the final.
- **Are there tests that aren't fresh,** such as a fact check by a spoiled solver? Taken as no.
- **What if a puzzle is already below its reserve?** Lowering it further needs consent too. An
  assignment that costs it nobody doesn't.

## What must always hold

1. Nobody is given a test of a puzzle whose secret they or a teammate have seen.
2. What a test has shown someone is recorded and never forgotten, even if they abandon it or leave.
3. No assignment drops another puzzle below its reserve of fresh solvers unless an editor consented.
4. Of the tests that a team may take, it gets one that spoils the fewest future tests.
5. Editors are warned of every puzzle that is running out of fresh solvers.
6. A volunteer sees only the puzzles that they were assigned and the hints that they took, and only
   a hunt's editors can change its puzzles.
