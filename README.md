# Fresh Eyes for Puzzles

A test-solving queue for puzzle hunts, as an HTTP service. SPEC.md describes it.
