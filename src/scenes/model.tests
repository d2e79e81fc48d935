// Plays random hunts on the server and on a slow model, which judges each possible assignment by
// making it in a copy of the hunt and counting who is still fresh.
import json
import random { Rng }
import server/scenarios { Reply, TestClient }
import ./steps { Draft, Hint, Hunt, Team, new_hunt, with_server }

with scenarios

const names: List<Text> = ["ann", "bob", "cat", "dan", "fay", "gus"]
const secret_count = 14

// Someone's place among the model's people.
type Who = Size

// She is always an editor. The others' roles and teams change.
const founder: Who = 0

data Person {
  client: TestClient,
  role: Text,
  shown: List<Text> = [],  // in tests, or as an editor
  leaks: List<Text> = [],
  team: Text? = none,
}

fn Person.seen(self) -> List<Text> { @shown + @leaks }

data Puzzle { id: Text, draft: Draft, revision: Int = 1 }

fn Puzzle.fits(self, team: [Who]) -> Bool { @draft.min_solvers <= team.size <= @draft.max_solvers }

fn Draft.counted_reserve(self) -> Int {
  if 0 < @reserve < @min_solvers { @min_solvers } else { @reserve }
}

data Run {
  claimed: Reply,
  puzzle: Puzzle,
  solvers: List<Who>,
  hints_taken: Size = 0,
  status: Text = "open",
}

// A request for consent. Each shortfall is a puzzle, and the fresh solvers that it would have left.
data Request {
  run: Run,
  shortfalls: Map<Text, Int>,
  status: Text = "waiting",
  decided_by: Who? = none,
}

fn Request.is_for(self, run: Run) -> Bool {
  @run.puzzle.id == run.puzzle.id
    and @run.puzzle.revision == run.puzzle.revision
    and @run.solvers == run.solvers
}

type Model {
  people: List<Person>,
  secrets: List<Text> = [],
  puzzles: List<Puzzle> = [],
  runs: List<Run> = [],
  requests: List<Request> = [],
}

// ## The rules

fn Model.those_who(self, matches: fn(Who) -> Bool) -> List<Who> {
  List.filled_by(@people.size, at => Who(at)).filter(who => matches(who))
}

fn Model.team_of(self, who: Who) -> List<Who> {
  team = @people[who].team else return [who]
  @those_who(other => @people[other].team == team)
}

fn Model.open_run(self, who: Who) -> Size? {
  @runs.find_where(run => run.status == "open" and run.solvers.has(who))
}

fn Model.is_fresh(self, who: Who, puzzle: Puzzle) -> Bool {
  var within_reach = @people[who].seen()
  if @open_run(who) is some(at) {
    within_reach += @runs[at].puzzle.draft.hints.flat_map(hint => hint.reveals)
  }

  @people[who].role == "volunteer"
    and not within_reach.any(secret => puzzle.draft.relies_on.has(secret))
}

fn Model.fresh(self, puzzle: Puzzle) -> Int { @those_who(who => @is_fresh(who, puzzle)).size }

fn Model.teams(self) -> List<List<Who>> {
  Set.of(@those_who(who => @people[who].role == "volunteer").map(who => @team_of(who))).keys()
}

fn Model.fresh_teams(self, puzzle: Puzzle) -> Int {
  @teams().count(team => puzzle.fits(team) and team.all(who => @is_fresh(who, puzzle)))
}

fn Model.unfilled(self, puzzle: Puzzle) -> Int {
  held = @runs.count(run => {
    run.puzzle.id == puzzle.id
      and run.puzzle.revision == puzzle.revision
      and run.status != "abandoned"
  })

  max(puzzle.draft.tests_per_revision - held, 0)
}

fn Model.future_tests(self, puzzle: Puzzle) -> Int {
  @unfilled(puzzle)
    + max(puzzle.draft.expected_revisions - puzzle.revision, 0) * puzzle.draft.tests_per_revision
}

fn Model.unfinished(self) -> List<Puzzle> {
  @puzzles.filter(puzzle => puzzle.draft.stage != "done")
}

fn Model.warning(self, puzzle: Puzzle) -> Text? {
  fresh = @fresh(puzzle)
  wanted = puzzle.draft.counted_reserve() + puzzle.draft.min_solvers * @future_tests(puzzle)
  if wanted == 0 { return none }
  if fresh == 0 { return "none_left" }
  if fresh < puzzle.draft.counted_reserve() { return "below_reserve" }
  if @fresh_teams(puzzle) < @future_tests(puzzle) { return "too_few_teams" }
  if fresh <= wanted { "running_low" } else { none }
}

fn Model.withdraw_waiting(edit self, solvers: [Who]) {
  @requests.retain(
    request => request.status != "waiting" or not request.run.solvers.any(who => solvers.has(who))
  )
}

fn Model.withdraw_waiting_or_granted(edit self, is_outdated: fn(Request) -> Bool) {
  @requests.retain(request => request.status is "refused" | "used" or not is_outdated(request))
}

fn Model.assign(edit self, run: Run) {
  for who in run.solvers {
    @people[who].shown += run.puzzle.draft.relies_on + run.puzzle.draft.reveals
  }

  @withdraw_waiting(run.solvers)
  for edit request in @requests {
    if request.is_for(run) and request.status == "granted" { request.status = "used" }
  }

  @runs.push(run)
}

fn Model.is_open_to(self, team: [Who], puzzle: Puzzle) -> Bool {
  puzzle.draft.stage == "testing"
    and @unfilled(puzzle) > 0
    and team.all(who => @is_fresh(who, puzzle))
}

fn Model.refusal(self, team: [Who]) -> Text {
  open = @puzzles.filter(puzzle => @is_open_to(team, puzzle))
  if open.any(puzzle => team.size > puzzle.draft.max_solvers) { return "team_too_large" }
  if open.any(puzzle => team.size < puzzle.draft.min_solvers) { return "team_too_small" }
  "nothing_to_test"
}

// The lowest rank is the best: whether it needs consent, its cost, and its own fresh solvers.
data Option { run: Run, rank: (Bool, Int, Int), shortfalls: Map<Text, Int> }

fn Model.weigh(self, run: Run) -> Option? {
  puzzle = run.puzzle
  if not @is_open_to(run.solvers, puzzle) or not puzzle.fits(run.solvers) { return none }

  var later = copy self, cost = 0, shortfalls = Map<Text, Int>()
  later.assign(run)
  for other in @unfinished() {
    (had, left) = (@fresh(other), later.fresh(other))
    is_own = other.id == puzzle.id
    wasted = had - left - if is_own { 1 } else { 0 }  // Any test has to use up one solver.
    cost += wasted * later.future_tests(other)
    if not is_own and left < min(had, other.draft.counted_reserve()) { shortfalls[other.id] = left }
    least = other.draft.min_solvers
    if is_own and run.solvers.size > least and left < least * later.future_tests(other) {
      shortfalls[other.id] = left
    }
  }

  asked = @requests.filter(request => request.is_for(run))
  if asked.any(request => request.status == "refused") and not shortfalls.is_empty() { return none }
  grants = asked.filter(request => {
    request.status == "granted"
      and request.decided_by is some(who)
      and @people[who].role == "editor"
  })

  is_covered = shortfalls.all(
    (id, left) => grants.any(grant => grant.shortfalls.get(id) is some(agreed) and left >= agreed)
  )
  Option { run, rank: (not is_covered, cost, @fresh(puzzle)), shortfalls }
}

// ## What volunteers do

fn Model.play_claim(edit self, hunt: Hunt, who: Who) {
  solvers = @team_of(who)
  claimed = hunt.claim_test(@people[who].client)
  if solvers.any(solver => @open_run(solver) is not none) {
    expect claimed.text_at("error") == "already_testing"
    return
  }

  options = @puzzles.filter_map(puzzle => @weigh(Run { claimed, puzzle, solvers }))
  best = options.min_by(option => option.rank) else {
    expect claimed.text_at("error") == @refusal(solvers)
    return
  }

  puzzle = best.run.puzzle
  if not best.rank.0 {
    expect claimed.text_at("puzzle") == puzzle.id and claimed.int_at("revision") == puzzle.revision
    return @assign(best.run)
  }

  // A request keeps its id only while it's waiting on the same terms.
  expect claimed.status() == 202
  same = @requests.find_where(request => {
    request.is_for(best.run)
      and request.status == "waiting"
      and request.shortfalls == best.shortfalls
  })

  expect @requests.find_where(request => request.run.claimed.body == claimed.body) == same
  if same is not none { return }
  @requests.retain(request => not request.is_for(best.run))
  @withdraw_waiting(solvers)
  @requests.push(Request { run: best.run, shortfalls: best.shortfalls })
}

// A solver takes a hint, or ends their test.
fn Model.play_on(edit self, hunt: Hunt, who: Who, at: Size, edit rng: Rng) {
  client = copy @people[who].client
  edit run = @runs[at]
  if rng.below(2) == 0 and run.hints_taken < run.puzzle.draft.hints.size {
    for solver in run.solvers {
      @people[solver].shown += run.puzzle.draft.hints[run.hints_taken].reveals
    }

    run.hints_taken += 1
    expect hunt.take_hint(client, run.claimed, run.hints_taken).status() == 200
  } else if rng.below(3) == 0 {
    expect hunt.abandon(client, run.claimed).status() == 200
    run.status = "abandoned"
  } else {
    expect hunt.solve(client, run.claimed).status() == 200
    run.status = "reported"
  }
}

// A volunteer joins someone else's team, leaves their own or forms one.
fn Model.play_team(edit self, hunt: Hunt, who: Who, edit rng: Rng) {
  Person { client, team, .. } = copy @people[who]
  hosts = @those_who(other => @people[other].team is not none and @people[other].team != team)
  if rng.below(3) > 0 and rng.choice(hosts) is some(host) and @people[host].team is some(wanted) {
    is_testing = (@team_of(host) + [who]).any(solver => @open_run(solver) is not none)
    expect hunt.join_team(client, wanted).status() == if is_testing { 409 } else { 200 }
    if is_testing { return }
    @people[who].team = wanted
  } else if team is not none {
    expect client.delete("{hunt.path}/me/team").status() == 204
    @people[who].team = none
  } else {
    @people[who].team = hunt.form_team([client])
  }

  @withdraw_waiting([who])
}

fn Model.play_volunteer(edit self, hunt: Hunt, edit rng: Rng) {
  who = rng.below(@people.size)
  if @people[who].role != "volunteer" {
    expect hunt.claim_test(@people[who].client).status()
      == if @people[who].role == "editor" { 403 } else { 404 }
  } else if rng.below(6) == 0 {
    @play_team(hunt, who, edit rng)
  } else if @open_run(who) is some(at) and rng.below(8) > 0 {
    @play_on(hunt, who, at, edit rng)
  } else {
    @play_claim(hunt, who)
  }
}

// ## What editors do

fn Model.list_some_secrets(edit self, hunt: Hunt, count: Int, edit rng: Rng) -> List<Text> {
  secrets: List<Text> = List.filled_by(count, _ => "secret {rng.below(secret_count)}")
  if not secrets.all(secret => @secrets.has(secret)) { hunt.list_secrets(secrets) }
  @secrets += secrets
  secrets
}

fn Model.some_hints(edit self, hunt: Hunt, count: Int, edit rng: Rng) -> List<Hint> {
  List.filled_by(count, _ => Hint { text: "Look.", reveals: @list_some_secrets(hunt, 1, edit rng) })
}

// Most puzzles take someone alone, so that the hunt doesn't stall.
fn some_range(edit rng: Rng) -> (Int, Int) {
  least = if rng.below(4) == 0 { 2 + rng.below(2) } else { 1 }
  (least, if rng.below(3) == 0 { least + rng.below(2) } else { 20 })
}

fn Model.add_puzzle(edit self, hunt: Hunt, edit rng: Rng) {
  (min_solvers, max_solvers) = some_range(edit rng)
  draft = Draft {
    title: "Puzzle",
    relies_on: @list_some_secrets(hunt, 1 + rng.below(2), edit rng),
    reveals: @list_some_secrets(hunt, rng.below(3), edit rng),
    hints: @some_hints(hunt, rng.below(3), edit rng),
    reserve: rng.below(6),
    tests_per_revision: 1 + rng.below(3),
    expected_revisions: 1 + rng.below(3),
    min_solvers,
    max_solvers,
  }

  @puzzles.push(Puzzle { id: hunt.post_puzzle(draft).text_at("id"), draft })
}

data Rewrite is json.Json {
  content: Text = "A new grid.",
  relies_on: List<Text>,
  reveals: List<Text>? = none,
  hints: List<Hint>? = none,
}

fn Model.revise(edit self, hunt: Hunt, edit rng: Rng) {
  var sent = Rewrite { relies_on: @list_some_secrets(hunt, 1, edit rng) }
  if rng.below(4) > 0 {
    sent.reveals = @list_some_secrets(hunt, rng.below(2), edit rng)
  }

  if rng.below(4) > 0 { sent.hints = @some_hints(hunt, rng.below(2), edit rng) }
  edit puzzle = @puzzles[rng.below(@puzzles.size)]
  reply = hunt.editor.post("{hunt.path}/puzzles/{puzzle.id}/revisions", json.encode(sent))
  drops_reveals = sent.reveals is none and not puzzle.draft.reveals.is_empty()
  if drops_reveals or (sent.hints is none and not puzzle.draft.hints.is_empty()) {
    expect reply.status() == 400
    expect reply.text_at("field") == if drops_reveals { "reveals" } else { "hints" }
    return
  }

  puzzle.revision += 1
  expect reply.status() == 201 and reply.int_at("revision") == puzzle.revision
  puzzle.draft.relies_on = sent.relies_on
  if sent.reveals is some(reveals) { puzzle.draft.reveals = reveals }
  if sent.hints is some(hints) { puzzle.draft.hints = hints }
  id = copy puzzle.id
  @withdraw_waiting_or_granted(request => request.run.puzzle.id == id or request.shortfalls.has(id))
}

fn Model.replan(edit self, hunt: Hunt, edit rng: Rng) {
  // By chance alone, it would seldom be a puzzle that someone has asked to test.
  asked_for = @puzzles.find_where(puzzle => @requests.last()?.run.puzzle.id == puzzle.id)
  at = if asked_for is some(found) and rng.below(2) == 0 { found } else { rng.below(@puzzles.size) }
  edit puzzle = @puzzles[at]
  stage = ["draft", "testing", "done"][rng.below(3)]
  (reserve, tests_per_revision) = (rng.below(6), 1 + rng.below(3))
  expected_revisions = 1 + rng.below(3)
  (min_solvers, max_solvers) = some_range(edit rng)
  plan = json.object()
    .put("stage", stage)
    .put("reserve", reserve)
    .put("tests_per_revision", tests_per_revision)
    .put("expected_revisions", expected_revisions)
    .put("min_solvers", min_solvers)
    .put("max_solvers", max_solvers)
  expect hunt.editor.patch("{hunt.path}/puzzles/{puzzle.id}", plan.finish()).status() == 200
  Puzzle { id, draft: was, .. } = copy puzzle
  puzzle.draft = Draft {
    ..was,
    stage,
    reserve,
    tests_per_revision,
    expected_revisions,
    min_solvers,
    max_solvers,
  }

  if stage == "done" and was.stage != "done" {
    @withdraw_waiting_or_granted(request => request.run.puzzle.id == id)
  }

  if reserve > was.reserve or @puzzles[at].draft.counted_reserve() > was.counted_reserve() {
    @withdraw_waiting_or_granted(request => request.shortfalls.has(id))
  }

  if (min_solvers, max_solvers) != (was.min_solvers, was.max_solvers) {
    resized = copy @puzzles[at]
    @withdraw_waiting_or_granted(
      request => request.run.puzzle.id == id and not resized.fits(request.run.solvers)
    )
  }

  if min_solvers > was.min_solvers
      or tests_per_revision > was.tests_per_revision
      or expected_revisions > was.expected_revisions {
    @withdraw_waiting_or_granted(
      request => request.run.puzzle.id == id and request.shortfalls.has(id)
    )
  }
}

fn Model.leak(edit self, hunt: Hunt, edit rng: Rng) {
  who = rng.below(@people.size)
  var secrets = @list_some_secrets(hunt, 1, edit rng)

  // By chance alone, a leak would seldom be about the solver's latest test.
  if rng.below(2) == 0 and @runs.last_where(run => run.solvers.has(who)) is some(run) {
    shown = run.puzzle.draft.relies_on + run.puzzle.draft.reveals
    secrets.push(shown[rng.below(shown.size)])
  }

  expect hunt.leak(@people[who].client.name, secrets).status() == 200
  @people[who].leaks += secrets
  if @open_run(who) is some(at)
      and @runs[at].puzzle.draft.relies_on.any(secret => secrets.has(secret)) {
    @runs[at].status = "abandoned"
  }
}

// It names about half of the hunt's secrets, however the person came by them, if they did at all.
fn Model.retract(edit self, hunt: Hunt, edit rng: Rng) {
  with_leaks = @those_who(other => not @people[other].leaks.is_empty())
  who = rng.choice(with_leaks) else return
  secrets = Set.of(@secrets).keys().filter(_ => rng.below(2) == 0)
  edit person = @people[who]
  expect hunt.retract(person.client.name, secrets).status() == 200
  person.leaks.retain(secret => not secrets.has(secret))
  expect Set.of(hunt.person(person.client.name).seen) == Set.of(person.seen())
}

// Those who aren't volunteers are likelier to be picked, so that the hunt doesn't run out of them.
fn Model.change_role(edit self, hunt: Hunt, edit rng: Rng) {
  anyone = 1 + rng.below(names.size)
  candidates = @those_who(
    other => other == anyone or (other != founder and @people[other].role != "volunteer")
  )
  who = candidates[rng.below(candidates.size)]
  @set_role(hunt, who, ["volunteer", "volunteer", "editor", "editor", "removed"][rng.below(5)])
}

fn Model.set_role(edit self, hunt: Hunt, who: Who, role: Str) {
  edit person = @people[who]
  expect hunt.set_role(person.client.name, role).status() == 200
  if person.role == role { return }
  if person.role == "editor" { person.shown += @secrets }
  person.role = role
  person.team = none
  @withdraw_waiting([who])
  if @open_run(who) is some(at)
      and (role == "editor"
        or @runs[at].solvers.all(solver => @people[solver].role != "volunteer")) {
    @runs[at].status = "abandoned"
  }
}

fn Model.play_editor(edit self, hunt: Hunt, edit rng: Rng) {
  match rng.below(6) {
    0 => @add_puzzle(hunt, edit rng)
    1 => @revise(hunt, edit rng)
    2 => @replan(hunt, edit rng)
    3 => @leak(hunt, edit rng)
    else => @change_role(hunt, edit rng)
  }
}

// An editor answers a request that may have waited through other steps, or changes an answer.
fn Model.play_decision(edit self, hunt: Hunt, edit rng: Rng) {
  if @requests.is_empty() { return }
  editors = @those_who(other => @people[other].role == "editor")
  who = editors[rng.below(editors.size)]
  oldest = @requests.find_where(asked => asked.status == "waiting")
  at = if oldest is some(waiting) and rng.below(4) > 0 {
    waiting
  } else {
    rng.below(@requests.size)
  }

  (decision, status) = if rng.below(4) > 0 { ("grant", "granted") } else { ("refuse", "refused") }
  edit request = @requests[at]
  is_too_late = request.status == "used"
  expect hunt.decide(@people[who].client, request.run.claimed, decision)
    == if is_too_late { 409 } else { 204 }
  if is_too_late { return }
  request.status = status
  request.decided_by = who

  // By chance alone, a grant would hardly ever lapse before it's used.
  if who != founder and rng.below(3) == 0 { @set_role(hunt, who, "volunteer") }
}

// ## Asking for what's already so

// These succeed and change nothing, so the model stays as it is. They're aimed at a request that's
// waiting or granted, which has the most to lose.
fn Model.play_no_change(self, hunt: Hunt, edit rng: Rng) {
  pending = @requests.filter(request => request.status is "waiting" | "granted")
  request = rng.choice(pending) else return
  person = @people[request.run.solvers[rng.below(request.run.solvers.size)]]
  name = person.client.name
  reply = match rng.below(5) {
    0 | 1 if person.team is some(team) => hunt.join_team(person.client, team)
    0 | 1 if person.role == "volunteer" => person.client.delete("{hunt.path}/me/team")
    2 => hunt.editor.patch("{hunt.path}/puzzles/{request.shortfalls.keys()[0]}", "\{}")
    3 => hunt.retract(name, person.shown.filter(secret => not person.leaks.has(secret)))
    else => hunt.set_role(name, person.role)
  }

  expect reply.status() is 200 | 204
}

// ## What editors are shown

fn Model.check_supplies(self, listed: Reply, puzzles: [Puzzle]) {
  expect listed.int_at("items.size") == puzzles.size
  for at, puzzle in puzzles {
    expect listed.text_at("items.{at}.puzzle") == puzzle.id
    expect listed.int_at("items.{at}.fresh_solvers") == @fresh(puzzle)
    expect listed.int_at("items.{at}.fresh_teams") == @fresh_teams(puzzle)
    expect listed.int_at("items.{at}.future_tests") == @future_tests(puzzle)
    expect listed.int_at("items.{at}.reserve") == puzzle.draft.counted_reserve()
    if @warning(puzzle) is some(level) { expect listed.text_at("items.{at}.warning") == level }
  }
}

fn Model.check_warnings(self, hunt: Hunt) {
  levels: List<Text> = ["none_left", "below_reserve", "too_few_teams", "running_low"]
  warned = levels.flat_map(level => @unfinished().filter(puzzle => @warning(puzzle) == level))
  @check_supplies(hunt.get("warnings"), warned)
}

fn Model.names_of(self, people: [Who]) -> List<Text> {
  people.map(who => @people[who].client.name).sorted()
}

fn Model.check_teams(self, hunt: Hunt, puzzle: Puzzle) {
  teams = @teams().map(team => Team {
    members: @names_of(team),
    spoiled: @names_of(team.filter(who => not @is_fresh(who, puzzle))),
    fits: puzzle.fits(team),
  })

  expect hunt.teams("{hunt.path}/puzzles/{puzzle.id}") == teams.sorted_by(team => team.members)
}

// The newest is listed first.
fn Model.check_runs(self, hunt: Hunt) {
  listed = hunt.get("tests?limit=200")
  expect listed.int_at("items.size") == @runs.size
  for at, run in @runs.reversed() { expect listed.text_at("items.{at}.status") == run.status }
}

fn Model.check_requests(self, hunt: Hunt, status: Str) {
  listed = hunt.requests(status)
  requests = @requests.filter(request => request.status == status)
  expect listed.size == requests.size
  for at, request in requests {
    (shown, run) = (listed[at], request.run)
    expect shown.id == run.claimed.text_at("consent")
    expect shown.puzzle == run.puzzle.id and shown.revision == run.puzzle.revision
    expect shown.solvers == run.solvers.map(who => @people[who].client.name)
    expect shown.shortfalls.map(shortfall => (shortfall.puzzle, shortfall.fresh_solvers_left))
      == request.shortfalls.map((id, left) => (id, left))
    for shortfall in shown.shortfalls {
      short =
        @puzzles.first_where(puzzle => puzzle.id == shortfall.puzzle) else panic("puzzles stay")
      expect shortfall.reserve == short.draft.counted_reserve()
    }
  }
}

// Ann and Bob begin as a team, and Gus as a second editor.
fn Model.new(hunt: Hunt, edit rng: Rng) -> Model {
  var model = Model { people: [Person { client: hunt.editor, role: "editor" }] }
  for name in names {
    role = if name == "gus" { "editor" } else { "volunteer" }
    model.people.push(Person { client: hunt.add_person(name, role), role })
  }

  team = hunt.form_team(model.people[1..3].map(person => person.client))
  for edit person in model.people[1..3] { person.team = team }
  for _ in 0..5 { model.add_puzzle(hunt, edit rng) }
  model
}

test "the server agrees with the model" {
  set_time_limit(10m)
  var rng = random.new(u64(each(0..40)))
  with_server(() => {
    hunt = new_hunt()
    var model = Model(hunt, edit rng)
    for step in 0..100 {
      match rng.below(8) {
        0 | 1 => model.play_editor(hunt, edit rng)
        2 => model.play_decision(hunt, edit rng)
        else => model.play_volunteer(hunt, edit rng)
      }

      if rng.below(12) == 0 { model.retract(hunt, edit rng) }
      if rng.below(3) == 0 { model.play_no_change(hunt, edit rng) }
      model.check_supplies(hunt.get("supply"), model.unfinished())
      model.check_warnings(hunt)
      model.check_teams(hunt, model.puzzles[step % model.puzzles.size])
      for status in ["waiting", "granted"] { model.check_requests(hunt, status) }
    }

    model.check_runs(hunt)
    for status in ["refused", "used"] { model.check_requests(hunt, status) }
    for person in model.people {
      expect Set.of(hunt.person(person.client.name).seen) == Set.of(person.seen())
    }
  })
}
