// Proves that asking for a test tells a volunteer nothing that's hidden from them, even by a
// refusal. Nothing calls this code.
part of state

type Outcome = shown(Handout) | refused(error.Error)

fn State.outcome(self, hunt: Str, viewer: Str, id: Str) -> Outcome {
  :shown(@handout(@member(hunt, viewer), id) catch refusal { return :refused(refusal) })
}

// The two states may differ in anything that `look_alike` doesn't name, such as the hints that
// weren't taken, other revisions, all secrets, and whether someone else has a test with this id.
pub fn hidden_data_changes_no_handout(
  one: State,
  other: State,
  hunt: Str,
  viewer: Str,
  id: Str,
) -> ProofOnly<Bool> fails nothing {
  claim result

  (first, second) = (one.outcome(hunt, viewer, id), other.outcome(hunt, viewer, id))
  proof_only(not look_alike(one, other, hunt, viewer, id) or identical(first, second))
}

// Whether they agree on all that someone who isn't an editor may know of this test.
spec fn look_alike(one: State, other: State, hunt: Str, viewer: Str, id: Str) -> Bool {
  role = one.people.row((hunt, viewer))?.role else :removed
  if role == :editor or role != (other.people.row((hunt, viewer))?.role else :removed) {
    return false
  }

  if role == :removed { return true }

  if one.test_taken_by(hunt, viewer, id) != other.test_taken_by(hunt, viewer, id) { return false }
  test = one.test_taken_by(hunt, viewer, id) else return true
  first = one.revisions.row((hunt, test.puzzle, test.revision)) else return false
  second = other.revisions.row((hunt, test.puzzle, test.revision)) else return false
  have_same_names = every solver in test.solvers {
    one.people.row((hunt, solver))?.name == other.people.row((hunt, solver))?.name
  }

  have_same_names
    and first.content == second.content
    and first.hints.size == second.hints.size
    and every at in 0..test.hints_taken { first.hints.get(at)?.text == second.hints.get(at)?.text }
}

spec fn State.test_taken_by(self, hunt: Str, viewer: Str, id: Str) -> Test? {
  test = try @tests.row((hunt, id))
  if test.solvers.has(viewer) { test } else { none }
}
