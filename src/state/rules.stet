// The rules that every change has to follow, whichever route makes it. One that breaks a rule saves
// nothing. Each subject has a section in `rules`, and then one below it for its helpers.
// state.tests has the same sections, and tests the rules in the same order.
part of state

pub State is saved_state.Stored {
  keeps_members = true

  // This has to be one function, since a `proved require` in a helper isn't proved of each route.
  fn rules(before: State, after: State, edit tx: Tx) {
    // A new table won't compile until it's listed here.
    State { hunts, people, secrets, puzzles, revisions, tests, consents } = after

    // ## Hunts

    // Whoever founds a hunt gives themself a role, so one mustn't be founded twice.
    hunts_stay = hunts.all_changes(before.hunts, (_, _, now) => now is not none)
    kept_hunts_stay = tx.keeps_rule("a hunt is never removed", hunts_stay)
    proved require kept_hunts_stay

    only_founders_found =
      hunts.all_changes(before.hunts, (_, was, _) => was is not none or may_found(tx))
    kept_only_founders_found = tx.keeps_rule("only a founder founds a hunt", only_founders_found)
    proved require kept_only_founders_found

    // ## Roles

    editors_give_roles = people.all_changes(before.people, ((hunt, id), was, now) => {
      was?.role == now?.role
        or before.has_role(hunt, tx.user_id, :editor)
        or (id == tx.user_id and now?.role == :removed)
        or (id == tx.user_id and hunts.has(hunt) and not before.hunts.has(hunt))
    })

    kept_editors_give_roles =
      tx.keeps_rule("only an editor gives someone a role", editors_give_roles)
    proved require kept_editors_give_roles

    an_editor_remains = people.all_changes(before.people, ((hunt, _), was, now) => {
      was?.role != :editor
        or now?.role == :editor
        or people.count_by(it => it.edited_hunt, hunt) > 0
    })

    kept_an_editor_remains = tx.keeps_rule("a hunt keeps an editor", an_editor_remains)
    proved require kept_an_editor_remains

    // A retry's answer goes by this count, so nothing in another hunt may move it.
    role_changes_counted = people.all_changes(before.people, (_, was, now) => {
      (some(earlier), some(later)) = (was, now) else return true
      later.role_changes == earlier.role_changes + if later.role == earlier.role { 0 } else { 1 }
    })

    kept_role_changes_counted =
      tx.keeps_rule("just the changes to a role are counted", role_changes_counted)
    proved require kept_role_changes_counted

    // ## Secrets, and who has seen them

    editors_list_secrets = secrets.all_changes(before.secrets, ((hunt, _), was, _) => {
      was is none and before.has_role(hunt, tx.user_id, :editor)
    })

    kept_editors_list_secrets =
      tx.keeps_rule("only an editor lists a secret, and it stays listed", editors_list_secrets)
    proved require kept_editors_list_secrets

    only_leaks_erased = people.all_changes(before.people, (_, was, now) => match was {
      some(earlier) => now is some(later) and earlier.seen.all(secret => {
        earlier.only_leaked.has(secret) or later.has_seen_for_good(secret)
      })
      none => true
    })

    kept_only_leaks_erased = tx.keeps_rule("nothing but a leak is ever erased", only_leaks_erased)
    proved require kept_only_leaks_erased

    editors_retract_leaks = people.all_changes(before.people, ((hunt, _), was, now) => {
      earlier = was else return true
      before.has_role(hunt, tx.user_id, :editor)
        or (now is some(later) and later.seen.has_all(earlier.seen))
    })

    kept_editors_retract_leaks =
      tx.keeps_rule("only an editor takes back a leak", editors_retract_leaks)
    proved require kept_editors_retract_leaks

    former_editors_saw_all = people.all_changes(before.people, ((hunt, _), was, now) => {
      was?.role != :editor
        or now?.role == :editor
        or (now is some(person)
          and after.listed_secrets(hunt).all(secret => person.has_seen_for_good(secret)))
    })

    kept_former_editors_saw_all =
      tx.keeps_rule("an editor who steps down has seen every secret", former_editors_saw_all)
    proved require kept_former_editors_saw_all

    // Reserves are judged as a test begins, so a volunteer mustn't spoil anyone in another way.
    editors_record_leaks = people.all_changes(before.people, (key, _, _) => {
      before.has_role(key.0, tx.user_id, :editor) or learns_only_by_testing(before, after, key)
    })

    kept_editors_record_leaks =
      tx.keeps_rule("only an editor records a secret from outside a test", editors_record_leaks)
    proved require kept_editors_record_leaks

    // ## Puzzles

    editors_change_puzzles = puzzles.all_changes(before.puzzles, ((hunt, _), _, now) => {
      now is not none and before.has_role(hunt, tx.user_id, :editor)
    })

    kept_editors_change_puzzles =
      tx.keeps_rule("only an editor changes a puzzle", editors_change_puzzles)
    proved require kept_editors_change_puzzles

    editors_add_revisions = revisions.all_changes(before.revisions, ((hunt, _, _), was, _) => {
      was is none and before.has_role(hunt, tx.user_id, :editor)
    })

    kept_editors_add_revisions =
      tx.keeps_rule("only an editor adds a revision, and it never changes", editors_add_revisions)
    proved require kept_editors_add_revisions

    // ## Beginning a test

    solvers_are_fresh = tests.all_changes(before.tests, ((hunt, _), was, now) => match (was, now) {
      (none, some(test)) => before.are_fresh(hunt, test.solvers, test.puzzle, test.revision)
      (some(earlier), some(later)) => earlier.is_same_assignment(later)
      (_, none) => false
    })

    kept_solvers_are_fresh =
      tx.keeps_rule("a test goes only to fresh solvers, and stays on record", solvers_are_fresh)
    proved require kept_solvers_are_fresh

    tests_are_wanted = tests.all_changes(before.tests, ((hunt, _), was, now) => {
      was is not none or (now is some(test) and has_place(before, after, hunt, test))
    })

    kept_tests_are_wanted =
      tx.keeps_rule("a test is of a latest revision that wants one", tests_are_wanted)
    proved require kept_tests_are_wanted

    shown_secrets_recorded = tests.all_changes(before.tests, ((hunt, _), was, now) => {
      was is not none or (now is some(test) and after.has_recorded(hunt, test))
    })

    kept_shown_secrets_recorded =
      tx.keeps_rule("what a test shows is recorded for each solver", shown_secrets_recorded)
    proved require kept_shown_secrets_recorded

    // ## Taking and ending a test

    hints_recorded = tests.all_changes(before.tests, ((hunt, _), was, now) => {
      taken = was?.hints_taken else 0
      now is some(test)
        and (test.hints_taken == taken
          or (test.hints_taken == taken + 1 and after.has_recorded_hint(hunt, test, taken)))
    })

    kept_hints_recorded =
      tx.keeps_rule("hints are taken one by one, and what each shows is recorded", hints_recorded)
    proved require kept_hints_recorded

    solvers_take_tests = tests.all_changes(before.tests, ((hunt, _), was, now) => {
      test = now else return true
      is_just_abandoned = was is some(earlier) and test == Test { ..earlier, progress: :abandoned }
      (test.solvers.has(tx.user_id) and before.has_role(hunt, tx.user_id, :volunteer))
        or (is_just_abandoned and before.has_role(hunt, tx.user_id, :editor))
    })

    kept_solvers_take_tests = tx.keeps_rule(
      "only its solvers take a test, but an editor may abandon it",
      solvers_take_tests,
    )
    proved require kept_solvers_take_tests

    ended_tests_stay = tests.all_old_rows(before.tests, test => test.progress is :open)
    kept_ended_tests_stay = tx.keeps_rule("a test that's over never changes", ended_tests_stay)
    proved require kept_ended_tests_stay

    // A leak may change no row, as the test has shown the secret. `record_leak` claims that half.
    editors_stop_testing = people.all_changes(before.people, ((hunt, id), was, now) => {
      if was is none or (was?.role == :editor) == (now?.role == :editor) { return true }
      (key, _) = before.open_test(hunt, id) else return true
      after.tests.get(key)?.progress is some(:abandoned)
    })

    kept_editors_stop_testing = tx.keeps_rule(
      "a test is abandoned when a solver becomes an editor, or steps down",
      editors_stop_testing,
    )
    proved require kept_editors_stop_testing

    no_editor_in_reports = tests.all_changes(before.tests, ((hunt, _), _, now) => {
      test = now else return true
      test.progress is not :reported(_)
        or test.solvers.all(id => not after.has_role(hunt, id, :editor))
    })

    kept_no_editor_in_reports =
      tx.keeps_rule("no report is accepted while a solver is an editor", no_editor_in_reports)
    proved require kept_no_editor_in_reports

    // ## Teams

    only_volunteers_in_teams = people.all_changes(before.people, (_, was, now) => {
      is_unchanged = was?.team == now?.team and was?.role == now?.role
      is_unchanged or now?.team is none or now?.role == :volunteer
    })

    kept_only_volunteers_in_teams =
      tx.keeps_rule("only a volunteer is in a team", only_volunteers_in_teams)
    proved require kept_only_volunteers_in_teams

    joined_between_tests = people.all_changes(before.people, ((hunt, id), was, now) => {
      team = now?.team else return true
      was?.team == team or (id == tx.user_id and before.are_between_tests(hunt, id, team))
    })

    kept_joined_between_tests =
      tx.keeps_rule("you join a team yourself, while neither is testing", joined_between_tests)
    proved require kept_joined_between_tests

    teams_fit_puzzles = tests.all_changes(before.tests, ((hunt, _), was, now) => {
      was is not none or (now is some(test) and before.has_fitting_team(hunt, test))
    })

    kept_teams_fit_puzzles =
      tx.keeps_rule("a test begins only with a team that fits its puzzle", teams_fit_puzzles)
    proved require kept_teams_fit_puzzles

    teams_test_together = tests.all_changes(before.tests, ((hunt, _), was, now) => {
      was is not none or (now is some(test) and before.are_whole_teams(hunt, test.solvers))
    })

    kept_teams_test_together =
      tx.keeps_rule("a test goes to volunteers, and leaves no teammate out", teams_test_together)
    proved require kept_teams_test_together

    claimed_for_own_team = tests.all_changes(before.tests, ((hunt, _), was, now) => {
      if was is not none { return true }
      team = before.people.get((hunt, tx.user_id))?.team
      after.people.get((hunt, tx.user_id))?.team == team
        and now is some(test)
        and test.solvers.all(id => {
          id == tx.user_id or (team is not none and before.people.get((hunt, id))?.team == team)
        })
    })

    kept_claimed_for_own_team =
      tx.keeps_rule("you claim a test just for the team that you're in", claimed_for_own_team)
    proved require kept_claimed_for_own_team

    // ## Consent

    shortfalls_have_consent = tests.all_changes(before.tests, ((hunt, _), was, now) => {
      was is not none or (now is some(test) and spares_enough(before, after, hunt, test))
    })

    kept_shortfalls_have_consent = tx.keeps_rule(
      "a test leaves a puzzle short only with an editor's consent",
      shortfalls_have_consent,
    )
    proved require kept_shortfalls_have_consent

    editors_decide = consents.all_changes(before.consents, ((hunt, _), was, now) => {
      consent = now else return true
      is_by_editor = consent.decided_by == tx.user_id and before.has_role(hunt, tx.user_id, :editor)
      consent.status is :waiting | :used or (is_by_editor and was?.terms == consent.terms)
    })

    kept_editors_decide =
      tx.keeps_rule("only an editor decides, on the terms that were asked", editors_decide)
    proved require kept_editors_decide

    answers_stand = consents.all_changes(
      before.consents,
      ((hunt, _), was, now) => match (was, now) {
        (none, some(asked)) => asked.status == :waiting and asked.terms.solvers.has(tx.user_id)
        (some(earlier), some(later)) =>
          earlier.terms == later.terms and earlier.status != :used and later.status != :waiting
        // Solvers give up a grant that no longer covers their test when they ask again.
        (some(earlier), none) => earlier.status == :waiting
          or (earlier.status == :granted and earlier.terms.solvers.has(tx.user_id))
          or outdates(before, after, hunt, earlier)
        (none, none) => true
      },
    )

    kept_answers_stand =
      tx.keeps_rule("solvers ask for consent, and can't undo the answer", answers_stand)
    proved require kept_answers_stand

    grants_used_by_their_tests = consents.all_changes(before.consents, ((hunt, _), was, now) => {
      consent = now else return true
      if consent.status != :used { return true }
      was?.status == :granted
        and was?.decided_by == consent.decided_by
        and after.open_test(hunt, tx.user_id) is some((_, test))
        and consent.terms.are_for(test)
    })

    kept_grants_used_by_their_tests =
      tx.keeps_rule("only a grant is used, and only by its test", grants_used_by_their_tests)
    proved require kept_grants_used_by_their_tests

    outdated_requests_withdrawn = puzzles.all_changes(before.puzzles, ((hunt, id), was, now) => {
      consents.keys_in(:under(hunt)).all(key => {
        consents.read(key, consent => consent.is_outdated_by(id, was, now)) == false
      })
    })

    kept_outdated_requests_withdrawn =
      tx.keeps_rule("a request doesn't outlast what it was about", outdated_requests_withdrawn)
    proved require kept_outdated_requests_withdrawn
  }
}

// ## Secrets, and who has seen them

fn Person.has_seen_for_good(self, secret: Secret) -> Bool {
  @seen.has(secret) and not @only_leaked.has(secret)
}

fn learns_only_by_testing(before: State, after: State, key: InHunt) -> Bool {
  claim result == is_spoiled_only_by_test(before, after, key)

  later = after.people.get(key) else return true
  earlier = before.people.get(key)
  shown = after.just_shown(key)
  later.seen.all(
    secret => (earlier is some(person) and person.seen.has(secret)) or shown.has(secret)
  )
}

fn State.just_shown(self, key: InHunt) -> Set<Secret> {
  claim every secret: Secret { result.has(secret) == @is_just_shown(key, secret) }

  (_, test) = @open_test(key.0, key.1) else return Set()
  revision = @saved_revision(key.0, test.puzzle, test.revision)
  var shown = Set.of(revision.shown())
  if revision.hints.get(test.hints_taken - 1) is some(hint) { shown.extend(hint.reveals) }
  shown
}

// ## Beginning a test

fn State.are_fresh(self, hunt: Str, solvers: [Text], puzzle: Str, number: Int) -> Bool {
  revision = @revisions.get((hunt, puzzle, number)) else return false
  solvers.all(id => {
    @people.get((hunt, id)) is some(person)
      and revision.relies_on.all(secret => not person.seen.has(secret))
  })
}

fn Test.is_same_assignment(self, other: Test) -> Bool {
  @puzzle == other.puzzle
    and @revision == other.revision
    and @title == other.title
    and @solvers == other.solvers
}

// Tests are counted afterward too, in case the change begins several.
fn has_place(before: State, after: State, hunt: Str, test: Test) -> Bool {
  Puzzle { plan, revision } = before.puzzles.get((hunt, test.puzzle)) else return false
  place = (hunt, test.puzzle, revision)
  plan.stage == :testing
    and test.revision == revision
    and before.tests.count_by(it => it.place, place) < plan.tests_per_revision
    and after.tests.count_by(it => it.place, place) <= plan.tests_per_revision
}

fn State.has_recorded(self, hunt: Str, test: Test) -> Bool {
  revision = @revisions.get((hunt, test.puzzle, test.revision)) else return false
  @have_seen_for_good(hunt, test.solvers, revision.relies_on)
    and @have_seen_for_good(hunt, test.solvers, revision.reveals)
}

fn State.have_seen_for_good(self, hunt: Str, ids: [Text], secrets: [Secret]) -> Bool {
  ids.all(
    id => @people.get((hunt, id)) is some(person)
      and secrets.all(secret => person.has_seen_for_good(secret))
  )
}

// ## Taking and ending a test

fn State.has_recorded_hint(self, hunt: Str, test: Test, at: Int) -> Bool {
  revision = @revisions.get((hunt, test.puzzle, test.revision)) else return false
  revision.hints.get(at) is some(hint) and @have_seen_for_good(hunt, test.solvers, hint.reveals)
}

// ## Teams

// Forming a team gives nobody a teammate, so that can be done at any time.
fn State.are_between_tests(self, hunt: Str, joiner: Str, team: Str) -> Bool {
  @team_members(hunt, team)
    .all(id => @open_test(hunt, id) is none and @open_test(hunt, joiner) is none)
}

fn State.has_fitting_team(self, hunt: Str, test: Test) -> Bool {
  puzzle = @puzzles.get((hunt, test.puzzle)) else return false
  puzzle.plan.min_solvers <= test.solvers.size <= puzzle.plan.max_solvers
}

fn State.are_whole_teams(self, hunt: Str, solvers: [Text]) -> Bool {
  claim result == @leaves_no_teammate_out(hunt, solvers)

  solvers.all(id => {
    person = @people.get((hunt, id)) else return false
    if person.role != :volunteer { return false }
    team = person.team else return true
    @team_members(hunt, team).all(teammate => solvers.has(teammate))
  })
}

// ## Consent

// Counts each puzzle's fresh solvers again, from the rows as they were and as they are now.
// Only those who were already in the hunt count.
fn spares_enough(before: State, after: State, hunt: Str, test: Test) -> Bool {
  claim result == keeps_enough(before, after, hunt, test.puzzle, test.solvers)

  everyone = before.everyone(hunt)
  (pool_before, pool_after) = (before.pool(everyone), after.pool(everyone))
  agreed = before.agreed_shortfalls(hunt, test)
  before.all_puzzles(hunt).all(((id, puzzle)) => {
    if puzzle.plan.stage == :done { return true }
    relies_on = before.saved_revision(hunt, id, puzzle.revision).relies_on
    left = planner.count_fresh(pool_after, relies_on)
    left >= before.solvers_owed(hunt, test, id)
      or agreed.any(shortfall => shortfall.puzzle == id and left >= shortfall.left)
      or left >= planner.count_fresh(pool_before, relies_on)
  })
}

fn State.solvers_owed(self, hunt: Str, test: Test, id: Str) -> Int {
  claim result == @solvers_to_keep(hunt, test.puzzle, test.solvers.size, id)

  plan = @saved_puzzle(hunt, id).plan
  if id != test.puzzle { return plan.counted_reserve() }
  if test.solvers.size <= plan.min_solvers { return 0 }
  plan.min_solvers * (Int(@need(hunt, id, []).future_tests) - 1)
}

fn State.agreed_shortfalls(self, hunt: Str, test: Test) -> List<Shortfall> {
  claim every other: Text {
    every left: Size {
      @has_consent(hunt, test.puzzle, test.solvers, other, left) == covers(result, other, left)
    }
  }

  (_, consent) = @find_consent(hunt, test.puzzle, test.solvers) else return []
  is_by_editor = consent.decided_by is some(id) and @has_role(hunt, id, :editor)
  if consent.status == :granted and is_by_editor { consent.terms.shortfalls } else { [] }
}

fn Terms.are_for(self, test: Test) -> Bool {
  @puzzle == test.puzzle and @revision == test.revision and @solvers == test.solvers
}

// Whether the request could still let a test begin, on terms that this edit of a puzzle has made
// stale.
fn Consent.is_outdated_by(self, puzzle: Str, was: Puzzle?, now: Puzzle?) -> Bool {
  (some(earlier), some(later)) = (was, now) else return false
  if @status is :refused | :used { return false }
  is_revised = later.revision != earlier.revision
  is_finished = later.plan.stage == :done and earlier.plan.stage != :done
  (least, most) = (later.plan.min_solvers, later.plan.max_solvers)
  wants_more = later.plan.reserve > earlier.plan.reserve
    or (later.plan.reserve > 0 and least > max(earlier.plan.reserve, earlier.plan.min_solvers))
  is_resized = least != earlier.plan.min_solvers or most != earlier.plan.max_solvers
  excludes_team = is_resized and not least <= @terms.solvers.size <= most
  needs_more_later = least > earlier.plan.min_solvers
    or later.plan.tests_per_revision > earlier.plan.tests_per_revision
    or later.plan.expected_revisions > earlier.plan.expected_revisions

  is_tested = @terms.puzzle == puzzle
  (is_tested and (is_revised or is_finished or excludes_team))
    or ((is_revised or wants_more or (is_tested and needs_more_later))
      and @terms.shortfalls.any(shortfall => shortfall.puzzle == puzzle))
}

fn outdates(before: State, after: State, hunt: Str, consent: Consent) -> Bool {
  not after.puzzles.all_changes(before.puzzles, (key, was, now) => {
    key.0 != hunt or not consent.is_outdated_by(key.1, was, now)
  })
}
