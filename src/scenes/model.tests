// Plays random hunts on the server and on a slow model, which judges each possible assignment by
// making it in a copy of the hunt and counting who is still fresh.
import json
import random { Rng }
import server/scenarios { Reply, TestClient }
import ./steps { Draft, Hint, Hunt, new_hunt, with_server }

with scenarios

const names: List<Text> = ["ann", "bo", "cy", "di", "flo"]
const secret_count = 14

// Ann and Bo are a team, and the rest test alone.
const teams: List<List<Size>> = [[0, 1], [2], [3], [4]]

data Puzzle { id: Text, draft: Draft, revision: Int = 1 }

data Run {
  claimed: Reply,
  puzzle: Puzzle,
  team: Size,
  hints_taken: Size = 0,
  status: Text = "open",
}

// `losses` has how many fresh solvers each endangered puzzle would be left.
data Ruling { is_granted: Bool, losses: Map<Text, Int> }

type Model {
  seen: List<List<Text>> = List.filled(names.size, List<Text>()),
  puzzles: List<Puzzle> = [],
  runs: List<Run> = [],
  rulings: Map<(Text, Int, Size), Ruling> = Map(),  // by puzzle, revision and team
}

fn Model.is_fresh(self, person: Size, puzzle: Puzzle) -> Bool {
  open = @runs.filter(run => run.status == "open" and teams[run.team].has(person))
  within_reach = open.flat_map(run => run.puzzle.draft.hints.flat_map(hint => hint.reveals))
  not (@seen[person] + within_reach).any(secret => puzzle.draft.relies_on.has(secret))
}

fn Model.fresh(self, puzzle: Puzzle) -> Int {
  teams.sum(team => team.count(person => @is_fresh(person, puzzle)))
}

fn Model.unfilled(self, puzzle: Puzzle) -> Int {
  puzzle.draft.tests_per_revision - @runs.count(run => {
    run.puzzle.id == puzzle.id
      and run.puzzle.revision == puzzle.revision
      and run.status != "abandoned"
  })
}

fn Model.future_tests(self, puzzle: Puzzle) -> Int {
  @unfilled(puzzle)
    + max(puzzle.draft.expected_revisions - puzzle.revision, 0) * puzzle.draft.tests_per_revision
}

fn Model.unfinished(self) -> List<Puzzle> {
  @puzzles.filter(puzzle => puzzle.draft.stage != "done")
}

fn Model.assign(edit self, run: Run) {
  for person in teams[run.team] {
    @seen[person] += run.puzzle.draft.relies_on + run.puzzle.draft.reveals
  }

  @runs.push(run)
}

// The lowest rank is the best: whether it needs consent, its cost, and its own fresh solvers.
data Option { run: Run, rank: (Bool, Int, Int), losses: Map<Text, Int> }

fn Model.weigh(self, run: Run) -> Option? {
  puzzle = run.puzzle
  if puzzle.draft.stage != "testing" or @unfilled(puzzle) == 0 { return none }
  if not teams[run.team].all(person => @is_fresh(person, puzzle)) { return none }

  var later = copy self, cost = 0, losses = Map<Text, Int>()
  later.assign(run)
  for other in @unfinished() {
    (had, left) = (@fresh(other), later.fresh(other))
    if other.id == puzzle.id or left == had { continue }
    cost += (had - left) * @future_tests(other)
    if left < other.draft.reserve { losses[other.id] = left }
  }

  ruling = @rulings.get((puzzle.id, puzzle.revision, run.team))
  if ruling?.is_granted == false and not losses.is_empty() { return none }
  is_covered = losses.all(
    (id, left) => ruling is some(grant) and grant.losses.get(id) is some(agreed) and left >= agreed
  )
  Option { run, rank: (not is_covered, cost, @fresh(puzzle)), losses }
}

// The team claims a test. If that needs consent, an editor decides at random.
fn Model.play_claim(edit self, hunt: Hunt, client: TestClient, team: Size, edit rng: Rng) {
  claimed = hunt.claim_test(client)
  options = @puzzles.filter_map(puzzle => @weigh(Run { claimed, puzzle, team }))
  best = options.min_by(option => option.rank) else {
    expect claimed.text_at("error") == "nothing_to_test"
    return
  }

  puzzle = best.run.puzzle
  if not best.rank.0 {
    expect claimed.text_at("puzzle") == puzzle.id and claimed.int_at("revision") == puzzle.revision
    return @assign(best.run)
  }

  asked = hunt.editor.get("{hunt.path}/consents")
  expect claimed.status() == 202 and asked.text_at("items.0.puzzle") == puzzle.id
  expect asked.int_at("items.0.shortfalls.size") == best.losses.size
  for at, loss in best.losses.entry_list() {
    expect asked.text_at("items.0.shortfalls.{at}.puzzle") == loss.key
    expect asked.int_at("items.0.shortfalls.{at}.fresh_solvers_left") == loss.value
  }

  is_granted = rng.below(4) > 0
  expect hunt.decide(hunt.editor, claimed, if is_granted { "grant" } else { "refuse" }) == 204
  @rulings[(puzzle.id, puzzle.revision, team)] = Ruling { is_granted, losses: best.losses }
}

// The team takes a hint, or ends its test.
fn Model.play_on(edit self, hunt: Hunt, client: TestClient, at: Size, edit rng: Rng) {
  edit run = @runs[at]
  if rng.below(2) == 0 and run.hints_taken < run.puzzle.draft.hints.size {
    for person in teams[run.team] {
      @seen[person] += run.puzzle.draft.hints[run.hints_taken].reveals
    }

    run.hints_taken += 1
    expect hunt.take_hint(client, run.claimed, run.hints_taken).status() == 200
  } else if rng.below(3) == 0 {
    expect hunt.abandon(client, run.claimed).status() == 200
    run.status = "abandoned"
  } else {
    expect hunt.solve(client, run.claimed).status() == 200
    run.status = "reported"
  }
}

fn some_secrets(count: Int, edit rng: Rng) -> List<Text> {
  List.filled_by(count, _ => "secret {rng.below(secret_count)}")
}

fn Model.add_puzzle(edit self, hunt: Hunt, edit rng: Rng) {
  draft = Draft {
    title: "Puzzle",
    relies_on: some_secrets(1 + rng.below(2), edit rng),
    reveals: some_secrets(rng.below(3), edit rng),
    hints: List.filled_by(rng.below(3), _ => Hint {
      text: "Look.",
      reveals: some_secrets(1, edit rng),
    }),
    reserve: rng.below(6),
    tests_per_revision: 1 + rng.below(3),
    expected_revisions: 1 + rng.below(3),
  }

  @puzzles.push(Puzzle { id: hunt.add_puzzle(draft).trim_prefix("{hunt.path}/puzzles/"), draft })
}

fn Model.play_editor(edit self, hunt: Hunt, edit rng: Rng) {
  at = rng.below(@puzzles.size)
  path = "{hunt.path}/puzzles/{@puzzles[at].id}"
  secrets = some_secrets(1, edit rng)
  match rng.below(4) {
    0 => @add_puzzle(hunt, edit rng)
    1 => {
      expect hunt.revise(path, secrets).status() == 201
      @puzzles[at].revision += 1
      @puzzles[at].draft = Draft {
        ..@puzzles[at].draft,
        relies_on: secrets,
        reveals: [],
        hints: [],
      }
    }
    2 => {
      stage = ["draft", "testing", "done"][rng.below(3)]
      expect hunt.editor.patch(path, json.object().put("stage", stage).finish()).status() == 200
      @puzzles[at].draft.stage = stage
    }
    else => {
      person = rng.below(names.size)
      hunt.list_secrets(secrets)
      expect hunt.leak(names[person], secrets).status() == 200
      @seen[person] += secrets
    }
  }
}

fn Model.check_supply(self, hunt: Hunt) {
  supply = hunt.editor.get("{hunt.path}/supply")
  expect supply.int_at("items.size") == @unfinished().size
  for at, puzzle in @unfinished() {
    expect supply.int_at("items.{at}.fresh_solvers") == @fresh(puzzle)
    expect supply.int_at("items.{at}.future_tests") == @future_tests(puzzle)
  }
}

test "the server agrees with the model" {
  set_time_limit(5m)
  var rng = random.new(u64(each(0..40)))
  with_server(() => {
    hunt = new_hunt()
    clients = names.map(name => hunt.add_person(name))
    _ = hunt.form_team(clients[..2])

    var model = Model {}
    for _ in 0..5 { model.add_puzzle(hunt, edit rng) }
    for _ in 0..50 {
      team = rng.below(teams.size)
      client = clients[teams[team][rng.below(teams[team].size)]]
      if rng.below(4) == 0 {
        model.play_editor(hunt, edit rng)
      } else if model.runs.find_where(run => run.team == team and run.status == "open")
          is some(at) {
        model.play_on(hunt, client, at, edit rng)
      } else {
        model.play_claim(hunt, client, team, edit rng)
      }

      model.check_supply(hunt)
    }

    for at, name in names {
      expect Set.of(hunt.person(name).seen) == Set.of(model.seen[at])
    }
  })
}
