// These tests break each rule on purpose. The routes never do, so nothing else would notice if a
// rule were weakened.

with settings.Given = settings.give(Founders {})

const morse: Secret = 0
const flags: Secret = 1
const theme: Secret = 2

// Eve edits the hunt "h", in which Ann and Bob are volunteers. Its puzzle "dots" relies on morse.
fn sample() -> State {
  var state = State {}
  state.hunts.insert("h", Hunt { name: "Winter", founder: "eve" })
  state.people.insert(("h", "eve"), Person { name: "eve", role: :editor })
  for name in ["ann", "bob"] {
    state.people.insert(("h", name), Person { name, role: :volunteer })
  }

  state.force_puzzle("dots", Revision { content: "...", relies_on: [morse] })
  state
}

// Ann's test of "dots" could show her what "sequel" relies on, but only in a hint.
fn with_sequel() -> State {
  var state = sample()
  hints: List<Hint> = [Hint { text: "Wave.", reveals: [flags] }]
  state.force_puzzle("dots", Revision { content: "...", relies_on: [morse], hints })
  state.force_puzzle("sequel", Revision { content: "...", relies_on: [flags] })
  state
}

// The name of the rule that `user` would break by this change, or "" if it's allowed.
fn State.broken_by(self, user: Str, change: fn(edit State)) -> Text {
  var after = copy self, tx = saved_state.fake_tx(user, Moment.epoch())
  change(edit after)
  saved_state.run_rules(self, after, edit tx)
  if tx.broken_rule is some(rule) { "{rule.text()}" } else { "" }
}

// ## Edits that go around State's methods

fn State.force_role(edit self, id: Str, role: Role) {
  expect @people.update(("h", id), person => {
    if person.role != role { person.role_changes += 1 }
    person.role = role
  })
}

fn State.force_seen(edit self, id: Str, secrets: [Secret]) {
  expect @people.update(("h", id), person => person.seen = Set.of(secrets))
}

fn State.force_only_leaked(edit self, id: Str, secrets: [Secret]) {
  expect @people.update(("h", id), person => person.only_leaked = Set.of(secrets))
}

fn State.force_puzzle(edit self, id: Title, revision: Revision) {
  @puzzles.put(("h", id), Puzzle { plan: Plan { title: id } })
  @revisions.put(("h", id, 1), revision)
}

fn State.force_edit(edit self, id: Str, change: fn(edit Puzzle)) {
  expect @puzzles.update(("h", id), puzzle => change(edit puzzle))
}

fn State.force_test(edit self, puzzle: Str, solvers: [Text], id: Str = "t") {
  @tests.put(("h", id), Test {
    puzzle,
    revision: 1,
    title: puzzle,
    solvers,
    started_at: Moment.epoch(),
  })
}

fn State.test_dots(edit self, solvers: [Text]) {
  @force_test("dots", solvers)
  @show_secrets("h", solvers, [morse])
}

fn State.force_hints(edit self, taken: Size, recorded: [Secret]) {
  expect @tests.update(("h", "t"), test => test.hints_taken = taken)
  @show_secrets("h", ["ann"], recorded)
}

fn State.force_progress(edit self, progress: Progress) {
  expect @tests.update(("h", "t"), test => test.progress = progress)
}

fn State.force_team(edit self, id: Str, team: Text?) {
  expect @people.update(("h", id), person => person.team = team)
}

// Ann's request to test "dots", which would leave the puzzle "sequel" this many fresh solvers.
fn State.force_consent(edit self, status: ConsentStatus, decided_by: Text?, left: Size = 1) {
  terms = Terms {
    puzzle: "dots",
    revision: 1,
    solvers: ["ann"],
    shortfalls: [Shortfall { puzzle: "sequel", left }],
  }

  @consents.put(("h", "c"), Consent { terms, asked_at: Moment.epoch(), status, decided_by })
}

fn State.use_consent(edit self, solvers: [Text], decided_by: Text = "eve") {
  @force_consent(:used, decided_by)
  @test_dots(solvers)
}

// ## Hunts

test "a hunt is never removed" {
  expect sample().broken_by("eve", state => state.hunts.remove("h")) == "a hunt is never removed"
}

test "only a founder founds a hunt" {
  spring = Hunt { name: "Spring", founder: "eve" }
  expect sample().broken_by("eve", state => state.hunts.insert("new", spring)) == ""
  with settings.Given = settings.give(Founders { names: each<List<Text>>([], ["ann"]) }) {
    expect sample().broken_by("eve", state => state.hunts.insert("new", spring))
      == "only a founder founds a hunt"
    expect sample().broken_by("eve", state => state.force_role("ann", :editor)) == ""
  }
}

// ## Roles

test "only an editor gives someone a role" {
  rule = "only an editor gives someone a role"
  expect sample().broken_by("eve", state => state.force_role("ann", :editor)) == ""
  expect sample().broken_by("ann", state => state.force_role("ann", :removed)) == ""
  expect sample().broken_by("ann", state => state.force_role("ann", :editor)) == rule
  expect sample().broken_by("ann", state => state.force_role("bob", :removed)) == rule

  // Otherwise this would be a way around FOUNDERS.
  expect rule == sample().broken_by("ann", state => {
    state.people.insert(("unfounded", "ann"), Person { name: "ann", role: :editor })
  })
}

test "a hunt keeps an editor" {
  var start = sample()
  role = each(Role.volunteer, :removed)
  expect start.broken_by("eve", state => state.force_role("eve", role)) == "a hunt keeps an editor"

  start.force_role("bob", :editor)
  expect start.broken_by("eve", state => state.force_role("eve", role)) == ""
}

test "just the changes to a role are counted" {
  (role, role_changes) = (each(Role.volunteer, :removed), each(0..3))
  is_right = role_changes == if role == :removed { 1 } else { 0 }
  broken = sample().broken_by("eve", state => state.people.put(("h", "ann"), Person {
    name: "ann",
    role,
    role_changes,
  }))

  expect broken == if is_right { "" } else { "just the changes to a role are counted" }
}

// ## Secrets, and who has seen them

test "only an editor lists a secret, and it stays listed" {
  rule = "only an editor lists a secret, and it stays listed"
  var start = sample()
  start.secrets.put(("h", "morse"), morse)
  expect start.broken_by("eve", state => state.secrets.put(("h", "flags"), flags)) == ""
  expect start.broken_by("ann", state => state.secrets.put(("h", "flags"), flags)) == rule
  expect start.broken_by("eve", state => state.secrets.remove(("h", "morse"))) == rule
}

test "nothing but a leak is ever erased" {
  rule = "nothing but a leak is ever erased"
  var start = sample()
  start.force_seen("ann", [morse])
  expect start.broken_by("eve", state => state.force_seen("ann", [flags, morse])) == ""
  expect start.broken_by("eve", state => state.force_seen("ann", [flags])) == rule
  expect start.broken_by("eve", state => state.people.remove(("h", "ann"))) == rule

  // Otherwise a second change could erase it.
  expect start.broken_by("eve", state => state.force_only_leaked("ann", [morse])) == rule
}

test "only an editor takes back a leak" {
  var start = sample()
  start.people.insert(("another hunt", "zed"), Person { name: "zed", role: :editor })
  start.force_seen("ann", [morse])
  start.force_only_leaked("ann", [morse])
  expect start.broken_by("eve", state => state.force_seen("ann", [])) == ""
  expect start.broken_by(each("ann", "bob", "zed"), state => state.force_seen("ann", []))
    == "only an editor takes back a leak"
}

test "an editor who steps down has seen every secret" {
  var start = sample()
  start.secrets.put(("h", "morse"), morse)
  start.secrets.put(("h", "flags"), flags)
  start.secrets.put(("another hunt", "theme"), theme)
  start.force_role("bob", :editor)
  start.force_seen("eve", [morse])
  role = each(Role.volunteer, :removed)
  expect start.broken_by("eve", state => state.force_role("eve", role))
    == "an editor who steps down has seen every secret"

  start.force_seen("eve", [morse, flags])
  expect start.broken_by("eve", state => state.force_role("eve", role)) == ""

  start.force_only_leaked("eve", [flags])
  expect start.broken_by("eve", state => state.force_role("eve", role))
    == "an editor who steps down has seen every secret"
}

test "only an editor records a secret from outside a test" {
  rule = "only an editor records a secret from outside a test"
  var start = with_sequel()
  user = each("ann", "bob", "stranger")
  expect start.broken_by("eve", state => state.force_seen("ann", [morse])) == ""
  expect start.broken_by(user, state => state.force_seen("ann", [morse])) == rule

  start.test_dots(["ann"])
  expect start.broken_by("ann", state => state.force_hints(1, [flags])) == ""
  expect start.broken_by("ann", state => state.force_hints(1, [flags, theme])) == rule
  expect start.broken_by(user, state => state.force_seen("ann", [morse, flags])) == rule
}

// ## Puzzles

test "only an editor changes a puzzle, and nobody changes a revision" {
  rewritten = Revision { content: "...", relies_on: [flags] }
  expect sample().broken_by("eve", state => state.force_puzzle("new", rewritten)) == ""
  expect sample().broken_by("ann", state => state.force_puzzle("new", rewritten))
    == "only an editor changes a puzzle"

  rule = "only an editor adds a revision, and it never changes"
  expect sample().broken_by("eve", state => state.force_puzzle("dots", rewritten)) == rule
  expect sample().broken_by("ann", state => state.revisions.put(("h", "dots", 2), rewritten))
    == rule
}

// ## Beginning a test

test "a test goes only to fresh solvers, and stays on record" {
  rule = "a test goes only to fresh solvers, and stays on record"
  var start = sample()
  start.force_seen("bob", [morse])
  expect start.broken_by("ann", state => state.test_dots(["ann"])) == ""
  expect start.broken_by("ann", state => state.test_dots(["ann", "bob"])) == rule

  start.test_dots(["ann"])
  expect start.broken_by("ann", state => state.test_dots(["ann", "bob"])) == rule
  expect start.broken_by("ann", state => state.tests.remove(("h", "t"))) == rule
  expect rule == start.broken_by("ann", state => {
    expect state.tests.update(("h", "t"), test => test.title = "A later title")
  })
}

test "a test is of a latest revision that wants one" {
  rule = "a test is of a latest revision that wants one"
  var start = sample()
  start.revisions.put(("h", "dots", 2), Revision { content: "...", relies_on: [morse] })
  plan = Plan { title: "dots" }
  start.puzzles.put(
    ("h", "dots"),
    each(
      Puzzle { plan: Plan { ..plan, stage: :draft } },
      Puzzle { plan: Plan { ..plan, stage: :done } },
      Puzzle { plan, revision: 2 },
      Puzzle { plan: Plan { ..plan, tests_per_revision: 1 } },
    ),
  )

  start.force_test("dots", ["bob"], id: "earlier")
  expect start.broken_by("ann", state => state.test_dots(["ann"])) == rule
  start.puzzles.put(("h", "dots"), Puzzle { plan })
  expect start.broken_by("ann", state => state.test_dots(["ann"])) == ""
}

test "two tests that begin in one change can't share the last place" {
  var start = sample()
  start.force_test("dots", ["bob"], id: "earlier")
  broken = start.broken_by("ann", state => {
    state.test_dots(["ann"])
    state.force_progress(:reported(Report { minutes: 5, solved: true }))
    state.force_test("dots", ["ann"], id: "another")
  })

  expect broken == "a test is of a latest revision that wants one"
}

test "what a test shows is recorded for each solver" {
  rule = "what a test shows is recorded for each solver"
  expect sample().broken_by("ann", state => state.force_test("dots", ["ann"])) == rule
  expect rule == sample().broken_by("ann", state => {
    state.test_dots(["ann"])
    state.force_only_leaked("ann", [morse])
  })

  var start = sample()
  start.force_puzzle("dots", Revision { content: "...", relies_on: [morse], reveals: [theme] })
  expect start.broken_by("ann", state => state.test_dots(["ann"])) == rule
}

// ## Taking and ending a test

test "hints are taken one by one, and what each shows is recorded" {
  rule = "hints are taken one by one, and what each shows is recorded"
  hints: List<Hint> = [Hint { text: "Wave.", reveals: [flags] }, Hint { text: "Listen." }]
  var start = sample()
  start.force_puzzle("dots", Revision { content: "...", relies_on: [morse], hints })
  start.test_dots(["ann"])
  expect start.broken_by("ann", state => state.force_hints(1, [flags])) == ""
  expect start.broken_by("ann", state => state.force_hints(1, [])) == rule
  expect start.broken_by("ann", state => state.force_hints(2, [])) == rule

  // A leak that's on record doesn't stand in for the hint.
  start.force_seen("ann", [morse, flags])
  start.force_only_leaked("ann", [flags])
  expect start.broken_by("ann", state => state.force_hints(1, [flags])) == ""
  expect start.broken_by("ann", state => state.force_hints(1, [])) == rule
}

test "only its solvers take a test, but an editor may abandon it" {
  rule = "only its solvers take a test, but an editor may abandon it"
  var start = sample()
  hints: List<Hint> = [Hint { text: "Listen." }]
  start.force_puzzle("dots", Revision { content: "...", relies_on: [morse], hints })
  other = each("bob", "eve")
  expect start.broken_by(other, state => state.test_dots(["ann"])) == rule

  start.test_dots(["ann"])
  reported = Progress.reported(Report { minutes: 5, solved: true })
  expect start.broken_by("ann", state => state.force_progress(reported)) == ""
  expect start.broken_by(other, state => state.force_progress(reported)) == rule
  expect start.broken_by(other, state => state.force_hints(1, [])) == rule
  expect start.broken_by("bob", state => state.force_progress(:abandoned)) == rule
  expect start.broken_by("eve", state => state.force_progress(:abandoned)) == ""

  start.force_role("ann", each(:editor, :removed))
  expect start.broken_by("ann", state => state.force_progress(reported)) == rule
  expect start.broken_by("ann", state => state.force_hints(1, [])) == rule
}

test "a test that's over never changes" {
  var start = sample()
  start.test_dots(["ann"])
  expect start.broken_by("ann", state => state.force_progress(:abandoned)) == ""

  start.force_progress(:abandoned)
  expect start.broken_by("ann", state => state.force_progress(:open))
    == "a test that's over never changes"
}

test "a test is abandoned when a solver becomes an editor, or steps down" {
  var start = sample()
  start.test_dots(["ann", "bob"])
  (was, now) = each((Role.volunteer, Role.editor), (:removed, :editor), (:editor, :volunteer))
  start.force_role("bob", was)
  expect start.broken_by("eve", state => state.force_role("bob", now))
    == "a test is abandoned when a solver becomes an editor, or steps down"
  expect "" == start.broken_by("eve", state => {
    state.force_role("bob", now)
    state.force_progress(:abandoned)
  })
}

test "no report is accepted while a solver is an editor" {
  var start = sample()
  start.test_dots(["ann", "bob"])
  reported = Progress.reported(Report { minutes: 5, solved: true })
  start.force_role("bob", :removed)
  expect start.broken_by("ann", state => state.force_progress(reported)) == ""

  start.force_role("bob", :editor)
  expect start.broken_by("ann", state => state.force_progress(reported))
    == "no report is accepted while a solver is an editor"
}

// ## Teams

test "only a volunteer is in a team" {
  var start = sample()
  start.force_team("ann", "red")
  expect start.broken_by("eve", state => state.force_role("ann", each(:editor, :removed)))
    == "only a volunteer is in a team"
}

test "you join a team yourself, while neither is testing" {
  rule = "you join a team yourself, while neither is testing"
  var start = sample()
  start.force_team("ann", "red")
  expect start.broken_by("bob", state => state.force_team("bob", "red")) == ""
  expect start.broken_by(each("ann", "eve"), state => state.force_team("bob", "red")) == rule

  start.test_dots([each("ann", "bob")])
  expect start.broken_by("bob", state => state.force_team("bob", "red")) == rule
  expect start.broken_by("bob", state => state.force_team("bob", "new")) == ""
  expect start.broken_by("ann", state => state.force_team("ann", none)) == ""
}

test "a test begins only with a team that fits its puzzle, whatever was granted" {
  var start = sample()
  start.force_consent(:granted, "eve")
  (least, most) = each<(TeamSize, TeamSize)>((1, 1), (1, 2), (2, 2), (3, 20))
  start.force_edit("dots", puzzle => {
    puzzle.plan = Plan {
      title: "dots",
      tests_per_revision: 1,
      min_solvers: least,
      max_solvers: most,
    }
  })

  team = each<List<Text>>(["ann"], ["ann", "bob"])
  for id in team { start.force_team(id, "red") }
  expect start.broken_by("ann", state => state.test_dots(team))
    == if least <= team.size <= most {
      ""
    } else {
      "a test begins only with a team that fits its puzzle"
    }
}

test "a test goes to volunteers, and leaves no teammate out" {
  rule = "a test goes to volunteers, and leaves no teammate out"
  var start = sample()
  expect start.broken_by("ann", state => state.test_dots(["ann", "eve"])) == rule

  start.force_edit("dots", puzzle => puzzle.plan.tests_per_revision = 1)
  for id in ["ann", "bob"] { start.force_team(id, "red") }
  expect start.broken_by("ann", state => state.test_dots(["ann", "bob"])) == ""
  expect start.broken_by("ann", state => state.test_dots(["ann"])) == rule
}

test "you claim a test just for the team that you're in" {
  rule = "you claim a test just for the team that you're in"
  var start = sample()
  expect start.broken_by("ann", state => state.test_dots(["ann", "bob"])) == rule

  start.force_team("bob", "red")
  expect start.broken_by(each("ann", "bob"), state => state.test_dots(["ann", "bob"])) == rule

  start.force_seen("bob", [morse])
  expect rule == start.broken_by("ann", state => {
    state.test_dots(["ann"])
    state.force_team("ann", "red")
  })
}

// ## Consent

test "a test leaves a puzzle short only with an editor's consent" {
  rule = "a test leaves a puzzle short only with an editor's consent"
  var start = sample()
  start.force_puzzle("sequel", Revision { content: "...", relies_on: [morse] })
  expect start.broken_by("ann", state => state.test_dots(["ann"])) == rule
  start.force_consent(:granted, "eve")
  expect start.broken_by("ann", state => state.test_dots(["ann"])) == ""
  expect start.broken_by("bob", state => state.test_dots(["bob"])) == rule
  start.force_consent(:granted, "eve", left: 2)
  expect start.broken_by("ann", state => state.test_dots(["ann"])) == rule
}

test "only a grant by someone who is still an editor counts as consent" {
  var start = with_sequel()
  (status, by) =
    each((ConsentStatus.waiting, "eve"), (:refused, "eve"), (:used, "eve"), (:granted, "bob"))
  start.force_consent(status, by)
  expect start.broken_by("ann", state => state.test_dots(["ann"]))
    == "a test leaves a puzzle short only with an editor's consent"
}

test "a puzzle that's below its reserve needs consent only to lose someone else" {
  var start = with_sequel()
  start.force_seen("bob", [flags])
  expect start.broken_by("bob", state => state.test_dots(["bob"])) == ""
  expect start.broken_by("ann", state => state.test_dots(["ann"]))
    == "a test leaves a puzzle short only with an editor's consent"
}

test "a puzzle with a reserve needs consent to be left less than its smallest team" {
  var start = with_sequel()
  (reserve, least) = (each<Reserve>(0, 1), each<TeamSize>(1, 2))
  start.force_edit("sequel", puzzle => puzzle.plan = Plan {
    title: "sequel",
    reserve,
    min_solvers: least,
  })

  expect start.broken_by("ann", state => state.test_dots(["ann"]))
    == if reserve == 1 and least == 2 {
      "a test leaves a puzzle short only with an editor's consent"
    } else {
      ""
    }
}

test "a team above the minimum needs consent to use up the puzzle's own later tests" {
  rule = "a test leaves a puzzle short only with an editor's consent"
  team: List<Text> = ["ann", "bob"]
  var start = sample()
  for id in team { start.force_team(id, "red") }
  expect start.broken_by("ann", state => state.test_dots(team)) == rule

  // A grant covers only the shortfalls that it lists.
  for (puzzle, left, broken) in [("sequel", 0, rule), ("dots", 1, rule), ("dots", 0, "")] {
    terms = Terms {
      puzzle: "dots",
      revision: 1,
      solvers: team,
      shortfalls: [Shortfall { puzzle, left }],
    }

    start.consents.put(("h", "c"), Consent {
      terms,
      asked_at: Moment.epoch(),
      status: :granted,
      decided_by: "eve",
    })

    expect start.broken_by("ann", state => state.test_dots(team)) == broken
  }

  start.consents.remove(("h", "c"))
  plan = each(Plan { title: "dots", min_solvers: 2 }, Plan { title: "dots", tests_per_revision: 1 })
  start.force_edit("dots", puzzle => puzzle.plan = plan)
  expect start.broken_by("ann", state => state.test_dots(team)) == ""
}

test "only an editor decides, on the terms that were asked" {
  rule = "only an editor decides, on the terms that were asked"
  var start = sample()
  start.force_consent(:waiting, none)
  expect start.broken_by("eve", state => state.force_consent(:granted, "eve")) == ""
  expect start.broken_by("ann", state => state.force_consent(:granted, each("ann", "eve"))) == rule
  expect start.broken_by("eve", state => state.force_consent(:granted, "eve", left: 0)) == rule
}

test "solvers ask for consent, and can't undo the answer" {
  rule = "solvers ask for consent, and can't undo the answer"
  var start = sample()
  expect start.broken_by("ann", state => state.force_consent(:waiting, none)) == ""
  expect start.broken_by("bob", state => state.force_consent(:waiting, none)) == rule
  expect start.broken_by("ann", state => state.force_consent(:used, "eve")) == rule

  start.force_consent(:waiting, none)
  expect start.broken_by("ann", state => state.consents.remove(("h", "c"))) == ""
  expect start.broken_by("ann", state => state.force_consent(:waiting, none, left: 0)) == rule

  start.force_consent(:granted, "eve")
  expect start.broken_by("ann", state => state.consents.remove(("h", "c"))) == ""
  expect start.broken_by("bob", state => state.consents.remove(("h", "c"))) == rule

  start.force_consent(each(:refused, :used), "eve")
  user = each("ann", "eve")
  expect start.broken_by(user, state => state.consents.remove(("h", "c"))) == rule
  expect start.broken_by(user, state => state.force_consent(:waiting, none)) == rule

  start.force_consent(:used, "eve")
  expect start.broken_by("eve", state => state.force_consent(:granted, "eve")) == rule
}

test "only a grant is used, and only by its test" {
  rule = "only a grant is used, and only by its test"
  var start = sample()
  start.force_consent(:granted, "eve")
  expect start.broken_by("ann", state => state.use_consent(["ann"])) == ""
  expect start.broken_by("ann", state => state.use_consent(["ann"], decided_by: "bob")) == rule
  expect start.broken_by("ann", state => state.force_consent(:used, "eve")) == rule

  var teamed = copy start
  teamed.force_edit("dots", puzzle => puzzle.plan.tests_per_revision = 1)
  for id in ["ann", "bob"] { teamed.force_team(id, "red") }
  expect teamed.broken_by("ann", state => state.use_consent(["ann", "bob"])) == rule

  start.force_consent(:refused, "eve")
  expect start.broken_by("ann", state => state.use_consent(["ann"])) == rule
}

type PuzzleEdit =
  | revise
  | finish
  | raise_reserve
  | lower_reserve
  | exclude_team
  | outgrow_reserve
  | lower_maximum
  | add_test
  | add_revision

test "a request doesn't outlast what it was about, and no other edit removes a grant" {
  var start = with_sequel()
  start.force_puzzle("other", Revision { content: "...", relies_on: [theme] })
  (status, id, how) =
    (each(ConsentStatus.all), each("dots", "sequel", "other"), each(PuzzleEdit.all))
  start.force_consent(status, "eve")
  (is_own_shortfall, is_withdrawn) = (each(false, true), each(false, true))
  if is_own_shortfall {
    own = Shortfall { puzzle: "dots", left: 1 }
    expect start.consents.update(("h", "c"), consent => consent.terms.shortfalls.push(own))
  }

  broken = start.broken_by("eve", state => {
    state.force_edit(id, puzzle => match how {
      :revise => puzzle.revision = 2
      :finish => puzzle.plan.stage = :done
      :raise_reserve => puzzle.plan.reserve = 3
      :lower_reserve => puzzle.plan.reserve = 1
      :exclude_team => puzzle.plan.min_solvers = 2
      :outgrow_reserve => puzzle.plan.min_solvers = 3
      :lower_maximum => puzzle.plan.max_solvers = 1
      :add_test => puzzle.plan.tests_per_revision = 3
      :add_revision => puzzle.plan.expected_revisions = 2
    })

    if is_withdrawn { state.consents.remove(("h", "c")) }
  })

  is_outdated = status is :waiting | :granted and match (id, how) {
    ("dots", :revise | :finish | :exclude_team | :outgrow_reserve) => true
    ("sequel", :revise | :raise_reserve | :outgrow_reserve) => true
    ("dots", :raise_reserve | :add_test | :add_revision) => is_own_shortfall
    else => false
  }

  expect broken == match (is_outdated, is_withdrawn) {
    (true, false) => "a request doesn't outlast what it was about"
    (false, true) if status != :waiting => "solvers ask for consent, and can't undo the answer"
    else => ""
  }
}

// ## Older data

// No route can make these rows now, so the scenes can't try them.

test "a secret in older data can't be taken back, even if its leak is recorded again" {
  var state = sample()
  eve = state.editor("h", "eve")
  names: List<Text> = ["morse", "flags"]
  state.add_secrets(eve, names)
  state.force_seen("ann", [morse])
  expect state.record_leak(eve, "ann", names).seen.keys() == [morse, flags]
  expect state.retract_leak(eve, "ann", names).seen.keys() == [morse]
}

test "an editor's test that older data has left open gets no report, even if they step down" {
  var state = sample()
  state.test_dots(["ann", "bob"])
  state.force_role("bob", :editor)
  if each(false, true) { state.change_role("h", "bob", :volunteer) }
  expect state.report(state.volunteer("h", "ann"), "t", Report {
    minutes: 5,
    solved: true,
  }) fails error.Error { status: 409, .. }
}
