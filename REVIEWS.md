# Reviews

## 2027-01-08, of 51f5df7

**No bug found.**

### What was tried, on the built server

- 1,000 random hunts of 200 steps, against a model written for this review, with about 200 kills and
  restarts. They mixed leaks and retractions with teams, roles, hints, revisions, plans and consent.
  Every claim, record, request, warning and list of teams agreed.
- Misspelled, null and repeated fields, numbers at and past their limits, names in another case or
  Unicode form, odd secrets' names, paging, and seven spellings of `FOUNDERS`.
- Strangers and volunteers on the editors' read routes, and retries with an `Idempotency-Key`, also by
  an editor who had stepped down. Leaks, retractions and claims raced one another.
- Data from the build before retractions, a data file that was cut short, emptied or damaged, a data
  folder behind a link, and a second server on the same folder.
- Hunts of 1,000 people, 2,000 secrets and 500 puzzles, with up to 999 open tests. Every route that was
  tried answered, and the slowest was a claim, at 0.32 s. The limit of 10,000 requests wasn't tried.

### For the owner to decide

Each of these was seen. The first eight follow README.md, NOTES.md or the ticket, but could hurt someone.

1. **Taking back a mistaken leak also takes back a true one.** Eve records a leak of a for Ann twice,
   once truly and once by mistake. One retraction clears both, and Ann is handed Dots, which relies on
   a. The same goes for a leak that made up for a secret left off a revision that Ann tested. No route
   shows who recorded a leak, or how often, so an editor can't tell. Should one?
2. **An answer that's listed only under `reveals` doesn't protect its puzzle.** Final and Dots both
   reveal c, the answer to Dots. Ann tests Final, and is then handed Dots.
3. **A secret that's listed late spoils nobody who has already seen it.** Bob tests Dots, and Ann reads
   it as an editor and steps down. Eve lists a new secret, and revises Dots to rely on just that, with
   the same content. Both are handed it, since Eve recorded no leaks.
4. **Two slips still can't be undone,** though the retraction gets 200.
   - Eve makes Ann an editor by mistake, and at once a volunteer again. Ann has now seen every listed
     secret for good, even if she sent no request.
   - Eve records a leak of a for Bob by mistake, while he and Ann are testing Dots, and takes it back.
     The test stays abandoned, their report gets 409, and Dots has lost both solvers.
5. **A grant can cost more than it did when it was given.** Ann and Bob are a team, and only Ann is fresh
   for Final. Eve lets their test take Final from 1 fresh solver to 0, and then takes back Bob's leak.
   The test takes Final from 2 to 0 without asking. Likewise, a refused request still shows
   `fresh_solvers_left` 0 after Final is rewritten, when the test would leave 3, and can be granted so.
6. **A team can use up the tested puzzle's own reserve unasked.** Dots has reserve 2 and wants one test.
   A team of all four volunteers takes it from no warning to `none_left`, with nobody for a revision.
7. **Leaks from before the upgrade can't be taken back,** and the reply is still 200. The older build
   also refuses to open the data once this one has used it, which README.md doesn't say. Back up first.
8. **With `FOUNDERS` unset, a stranger can leave you as the only editor of their hunt.** Leaving it then
   gets 409 `last_editor`.
9. **`/supply` and `/warnings` have little time to spare in the largest hunt.** With 999 people testing,
   each of whom knew 1,700 secrets, and 490 other puzzles that each relied on 20, `/warnings` took up to
   0.23 s. Its limit is 0.25 s of CPU, past which the library answers 500. None of 120 tries failed here,
   but a slower machine might.
10. **A data file that's cut short opens as an earlier state.** With half of it gone, the server started
    and the newest hunt was missing. It logged only that it had removed 28 bytes. That's the server
    library's way of starting after a crash. An emptied file, or one with a changed bit, is refused.

### What's called proved

Three slips were made together in a scratch copy, and `stet prove` still proved all 132 claims:
- A refusal of consent is stored as a grant.
- Some of a hint's `reveals` are dropped as its revision is stored.
- Volunteers are counted as editors when a hunt's last editor tries to leave.

The committed code has none of them, and tests cover each of those jobs. README.md now calls the jobs
only tested.

## 2027-01-08, a second review, of 635e831

**One small bug, which loses no data.** The code is the same as at 51f5df7, so this review looked where
the one above didn't.

### The bug: a role in another hunt changes the answer to a retry

- **Input.** Ann is a volunteer in Eve's hunt. She sends `POST /tests` with `Idempotency-Key: claim-1`, and
  gets 201 with Dots. Dan, who isn't in that hunt, founds his own, adds Ann as a volunteer, and then makes
  her an editor. Removing her does the same. Ann repeats her claim in Eve's hunt, with the same key.
- **The right answer** is the same 201. NOTES.md says that on every route "a retry with the same
  `Idempotency-Key` gets its first answer", and nothing has changed in Eve's hunt. Holding back a reply is
  fair for someone who has lost the right to see it, but Ann hasn't.
- **The program** answers 409 `already_done`, a code that neither README.md nor NOTES.md gives. The claim
  isn't made twice, and `GET /tests` still shows her test.

### What was tried, on the built server

- The limit of 10,000 requests for consent, with 498 shortfalls each. Paging gave each once, the next
  request got 409 `quota`, and withdrawing 10,000 grants in one revision took 0.46 s.
- 500 puzzles with 50 revisions of 60 KB each, and then 7,150 reported tests. The server used 1.7 GB, came
  back from a kill in 4.3 s with every test, and took at most 0.1 s for a claim.
- `/warnings` in a hunt like that of case 9 above, from up to 32 callers at once. Some went past the CPU
  limit, and the library let them finish. All 248 got 200, the slowest in 4 s.
- 320 random hunts that were begun on three builds from before rule 12, including the first, and upgraded
  after a stop or a kill. Each read back the same. Further play gave no 5xx, and nobody a spoiled test.
- Another hunt's puzzle, test, request and team ids, and its cursors. Odd numbers and ids in paths, control
  characters in text, odd `PATCH` bodies, a logout and then a kill, and README.md's example.
- 60 races each for a team's last seat, the last solvers above a reserve, 20 grants for the same loss, and
  the last two editors leaving.
- A data file that couldn't grow, which gave 507 and kept every accepted write, and one volunteer's
  100,000 idempotency keys, which held up nobody else.

### For the owner to decide

Each of these was seen, and README.md and NOTES.md allow each of them. They're numbered on from the ten
above, with those that could hurt most first.

11. **A puzzle for teams can lose its only possible test, unasked.** There are four lone volunteers. Final is
    a draft with `min_solvers` 4, one test and the default reserve of 2. Dots reveals Final's secret. Ann is
    handed Dots, though she could have had Grid, which would have left every test possible. Final then has 3
    fresh solvers, and its warning is `too_few_teams` both before and after. Should a reserve be at least
    `min_solvers`, or a cost count whole teams?
12. **A reserve can be met by people who can't test as they're teamed.** Bob and Cat are fresh for Final, but
    their teammate Dan isn't. Ann, its only fresh team, is handed a test that spoils it, since 2 fresh
    solvers remain. Editors get `too_few_teams` only afterward.
13. **One volunteer can use up their whole team.** Ann claims and abandons ten times, and she and her three
    teammates are spoiled for all ten puzzles, with no test done and no editor asked. Nor can a team shut
    anyone out: Bob, who was removed from the hunt and added again, rejoined by the old id and did the same
    with one puzzle.
14. **A revision that leaves out `reveals` or `hints` drops them, without a word.** Ann's claim of Dots needs
    consent, as it gives away Final. Eve fixes a typo, and sends just `content` and `relies_on`. Ann now gets
    Dots unasked, and then Final as a fresh solver. Such a fix also uses up an expected revision, which
    cleared a `running_low` warning in another hunt.
15. **A report can't be corrected or set aside.** Ann reports 1,200 minutes for 12, and a second report gets
    409. If Eve learns afterward that Ann knew the trick and records the leak, the test still counts, Bob's
    claim gets 409, and abandoning it gets 409. She has to ask for one more test.
16. **No route changes or resets a password.** Someone who forgets theirs needs a new account, which is fresh
    for everything: `ann2` was handed the puzzle that `ann` had been given. Nobody could replace a hunt's
    only editor who forgot theirs.
17. **A founder whose name looks like an email address can't be removed.** Another editor's try gets 400
    "has no account", while that founder can remove the other editor.
18. **Nothing frees the memory that a stranger fills.** With `FOUNDERS` unset and `STET_MEMORY=256M`, one
    stranger's hunt filled it in 8 s, and Eve's next puzzle got 507. It still did after a restart with
    `FOUNDERS` set, and no route deletes a hunt.
19. **Data from before rules 9 and 10 still breaks them after the upgrade.** A test whose secret had leaked
    took its report, and a grant from before Final was revised broke Final's reserve. NOTES.md says so, but
    the upgrade doesn't point such tests or grants out.
20. **`DELETE /me/team` withdraws a waiting request even if you're in no team.** Ann's 202 goes from the
    editors' list, and granting it gets 404, until she claims again.
21. **A body may have 512 KiB, which NOTES.md doesn't list.** A puzzle at every limit, in Cyrillic, gets 201
    as UTF-8, but 413 with the `\u` escapes that Python writes by default.
