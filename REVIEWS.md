# Reviews

## 2027-01-08, of 51f5df7

**No bug found.**

### What was tried, on the built server

- 1,000 random hunts of 200 steps, against a model written for this review, with about 200 kills and
  restarts. They mixed leaks and retractions with teams, roles, hints, revisions, plans and consent.
  Every claim, record, request, warning and list of teams agreed.
- Misspelled, null and repeated fields, numbers at and past their limits, names in another case or
  Unicode form, odd secrets' names, paging, and seven spellings of `FOUNDERS`.
- Strangers and volunteers on the editors' read routes, and retries with an `Idempotency-Key`, also by
  an editor who had stepped down. Leaks, retractions and claims raced one another.
- Data from the build before retractions, a data file that was cut short, emptied or damaged, a data
  folder behind a link, and a second server on the same folder.
- Hunts of 1,000 people, 2,000 secrets and 500 puzzles, with up to 999 open tests. Every route that was
  tried answered, and the slowest was a claim, at 0.32 s. The limit of 10,000 requests wasn't tried.

### For the owner to decide

Each of these was seen. The first eight follow README.md, NOTES.md or the ticket, but could hurt someone.

1. **Taking back a mistaken leak also takes back a true one.** Eve records a leak of a for Ann twice,
   once truly and once by mistake. One retraction clears both, and Ann is handed Dots, which relies on
   a. The same goes for a leak that made up for a secret left off a revision that Ann tested. No route
   shows who recorded a leak, or how often, so an editor can't tell. Should one?
2. **An answer that's listed only under `reveals` doesn't protect its puzzle.** Final and Dots both
   reveal c, the answer to Dots. Ann tests Final, and is then handed Dots.
3. **A secret that's listed late spoils nobody who has already seen it.** Bob tests Dots, and Ann reads
   it as an editor and steps down. Eve lists a new secret, and revises Dots to rely on just that, with
   the same content. Both are handed it, since Eve recorded no leaks.
4. **Two slips still can't be undone,** though the retraction gets 200.
   - Eve makes Ann an editor by mistake, and at once a volunteer again. Ann has now seen every listed
     secret for good, even if she sent no request.
   - Eve records a leak of a for Bob by mistake, while he and Ann are testing Dots, and takes it back.
     The test stays abandoned, their report gets 409, and Dots has lost both solvers.
5. **A grant can cost more than it did when it was given.** Ann and Bob are a team, and only Ann is fresh
   for Final. Eve lets their test take Final from 1 fresh solver to 0, and then takes back Bob's leak.
   The test takes Final from 2 to 0 without asking. Likewise, a refused request still shows
   `fresh_solvers_left` 0 after Final is rewritten, when the test would leave 3, and can be granted so.
6. **A team can use up the tested puzzle's own reserve unasked.** Dots has reserve 2 and wants one test.
   A team of all four volunteers takes it from no warning to `none_left`, with nobody for a revision.
7. **Leaks from before the upgrade can't be taken back,** and the reply is still 200. The older build
   also refuses to open the data once this one has used it, which README.md doesn't say. Back up first.
8. **With `FOUNDERS` unset, a stranger can leave you as the only editor of their hunt.** Leaving it then
   gets 409 `last_editor`.
9. **`/supply` and `/warnings` have little time to spare in the largest hunt.** With 999 people testing,
   each of whom knew 1,700 secrets, and 490 other puzzles that each relied on 20, `/warnings` took up to
   0.23 s. Its limit is 0.25 s of CPU, past which the library answers 500. None of 120 tries failed here,
   but a slower machine might.
10. **A data file that's cut short opens as an earlier state.** With half of it gone, the server started
    and the newest hunt was missing. It logged only that it had removed 28 bytes. That's the server
    library's way of starting after a crash. An emptied file, or one with a changed bit, is refused.

### What's called proved

Three slips were made together in a scratch copy, and `stet prove` still proved all 132 claims:
- A refusal of consent is stored as a grant.
- Some of a hint's `reveals` are dropped as its revision is stored.
- Volunteers are counted as editors when a hunt's last editor tries to leave.

The committed code has none of them, and tests cover each of those jobs. README.md now calls the jobs
only tested.
