// When a request for consent is withdrawn, which removes its row. A refused or used one never is.
//
// A change to its solvers withdraws it only while it's waiting. A change to a puzzle withdraws a
// grant too. Solvers also give up a grant that no longer covers their test, by asking about that
// test again in `ask_consent`.
part of state

// ## When its solvers change

// These solvers have begun a test, asked for another, or changed team or role, so editors needn't
// answer what they asked before. A grant stays, since it's good only for exactly its own solvers.
fn State.withdraw_waiting(edit self, hunt: Str, solvers: [Text]) {
  claim every key: InHunt {
    was = (old self).consents.row(key)
    @consents.row(key) == was or (was?.status == :waiting and @consents.row(key) is none)
  }

  for id in solvers {
    for key in @consents.all_with_key(it => it.waiting_solver, (hunt, id)).keys() {
      @consents.remove(key)
    }
  }
}

// ## When a puzzle changes

fn Terms.has_shortfall_for(self, puzzle: Str) -> Bool {
  @shortfalls.any(shortfall => shortfall.puzzle == puzzle)
}

// A new revision may rely on other secrets, so the counts that editors were shown no longer hold.
fn State.withdraw_for_revision(edit self, hunt: Str, id: Str) {
  @withdraw_waiting_or_granted(hunt, terms => terms.puzzle == id or terms.has_shortfall_for(id))
}

fn State.withdraw_for_plan(edit self, hunt: Str, id: Str, was: Plan, now: Plan) {
  is_finished = now.stage == :done and was.stage != :done
  is_resized = now.min_solvers != was.min_solvers or now.max_solvers != was.max_solvers
  reserves_more = now.reserve > was.reserve or now.counted_reserve() > was.counted_reserve()
  needs_more_later = now.min_solvers > was.min_solvers
    or now.tests_per_revision > was.tests_per_revision
    or now.expected_revisions > was.expected_revisions

  // This saves reading every request of the hunt.
  if not (is_finished or is_resized or reserves_more or needs_more_later) { return }

  @withdraw_waiting_or_granted(hunt, terms => {
    is_tested = terms.puzzle == id

    // The test can no longer be given to this team.
    is_ruled_out = is_tested and (is_finished or (is_resized and not now.fits(terms.solvers.size)))

    // The puzzle wants more solvers kept than when editors were shown its shortfall. Only the
    // tested puzzle keeps any for its later tests.
    wants_more = reserves_more or (is_tested and needs_more_later)
    is_ruled_out or (wants_more and terms.has_shortfall_for(id))
  })
}

fn State.withdraw_waiting_or_granted(
  edit self,
  hunt: Str,
  is_outdated: readonly fn(Terms) -> Bool,
) {
  claim every key: InHunt {
    was = (old self).consents.row(key)
    is_due = key.0 == hunt
      and was is some(consent)
      and consent.status is :waiting | :granted
      and is_outdated(consent.terms)
    @consents.row(key) == if is_due { none } else { was }
  }

  outdated = @consents.keys_in(:under(hunt)).filter(key => {
    @consents.read(
      key,
      consent => consent.status is :waiting | :granted and is_outdated(consent.terms),
    ) == true
  })

  for done, key in outdated {
    invariant every other: InHunt {
      @consents.row(other)
        == if outdated[..done].has(other) { none } else { (old self).consents.row(other) }
    }

    @consents.remove(key)
  }
}
