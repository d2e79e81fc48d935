// Editors' consent to a test that has shortfalls. That's one that would drop other puzzles below
// their reserves, or leave its own too few solvers for its later tests. It's for one revision,
// exactly these solvers, and no greater shortfall than the editor was shown. withdrawals.stet says
// when it's withdrawn.
part of state

const max_consents = 10_000

pub type ConsentStatus = waiting | granted | refused | used
pub type Decision = grant | refuse

pub data Terms {
  puzzle: Text,
  revision: RevisionNumber,
  solvers: List<Text>,
  shortfalls: List<Shortfall>,
}

pub data Consent {
  terms: Terms,
  asked_at: Moment,
  status: ConsentStatus = :waiting,
  decided_by: Text? = none,
}

// A hunt, a puzzle, its revision and the solvers.
type Subject = (Text, Text, Int, Text)

fn subject(hunt: Str, puzzle: Str, revision: Int, solvers: [Text]) -> Subject {
  (hunt, puzzle, revision, solvers.sorted().join(" "))  // An account's id has no spaces.
}

data ConsentIndexes {
  subject: Index<Subject>,
  status: Index<InHunt>,
  waiting_solver: Index<InHunt>,
}

ConsentIndexes is Indexes<InHunt, Consent> {
  fn add_keys(edit self, key: InHunt, consent: Consent) {
    claim every wanted: Subject {
      @subject.has(wanted)
        == ((old @subject).has(wanted)
          or wanted
            == subject(key.0, consent.terms.puzzle, consent.terms.revision, consent.terms.solvers))
    }

    claim every wanted: InHunt {
      @waiting_solver.has(wanted)
        == ((old @waiting_solver).has(wanted)
          or (consent.status == :waiting
            and wanted.0 == key.0
            and consent.terms.solvers.has(wanted.1)))
    }

    hunt = key.0
    terms = consent.terms
    @subject.add_unique(subject(hunt, terms.puzzle, terms.revision, terms.solvers))
    @status.add((hunt, consent.status.name))
    if consent.status == :waiting {
      for id in terms.solvers { @waiting_solver.add((hunt, id)) }
    }
  }
}

// `solvers` are in the order of their ids, as in every request.
fn State.find_consent(self, hunt: Str, puzzle: Str, solvers: [Text]) -> (InHunt, Consent)? {
  claim if result is some((key, consent)) {
    key.0 == hunt and @on_file(hunt, key.1, puzzle, solvers) == consent
  }

  claim every id: Text {
    if @on_file(hunt, id, puzzle, solvers) is some(consent) {
      result is some((_, found)) and found == consent
    }
  }

  revision = @saved_puzzle(hunt, puzzle).revision
  found = try @consents.find(it => it.subject, subject(hunt, puzzle, revision, solvers))

  // The index joins the ids, so this makes sure that they're the same people.
  if found.1.terms.solvers == solvers { found } else { none }
}

fn Terms.floors(self) -> Map<Text, Size> {
  claim @has_floors(result)

  floors = Map.of(@shortfalls, shortfall => (shortfall.puzzle, shortfall.left))
  if floors.size < @shortfalls.size { panic("a request lists each puzzle once") }
  floors
}

fn State.ruling(self, hunt: Str, puzzle: Str, solvers: [Text]) -> Ruling {
  claim @is_ruling(result, hunt, puzzle, solvers)

  (_, consent) = @find_consent(hunt, puzzle, solvers) else return :undecided
  is_from_editor = consent.decided_by is some(id) and @has_role(hunt, id, :editor)
  match consent.status {
    :granted if is_from_editor => :granted(consent.terms.floors())
    :refused => :refused
    :waiting | :granted | :used => :undecided
  }
}

// Returns the request's id. If its terms have changed it gets a new id, so that an editor can't
// grant what they haven't read.
fn State.ask_consent(edit self, edit tx: Tx, hunt: Str, take terms: Terms) -> Text {
  // It adds only this request, and removes only waiting ones and the one that it replaces.
  claim every key: InHunt {
    was = (old self).consents.row(key)
    @consents.row(key) == was or match (was, @consents.row(key)) {
      (none, some(asked)) => asked.status == :waiting and asked.terms == old terms
      (some(gone), none) => gone.status == :waiting
        or (gone.status != :used
          and key.0 == hunt
          and (old self).on_file(hunt, key.1, (old terms).puzzle, (old terms).solvers) == gone)
      else => false
    }
  }

  earlier = @find_consent(hunt, terms.puzzle, terms.solvers)
  if earlier is some((key, consent)) {
    if consent.status == :waiting and consent.terms == terms { return key.1 }
    if consent.status == :used { panic("those who took a test aren't fresh for it") }
  }

  id = tx.new_id()
  if @consents.has((hunt, id)) { panic("a new id isn't in use") }
  if earlier is some((key, _)) { @consents.remove(key) }
  @withdraw_waiting(hunt, terms.solvers)
  if @consents.count_under(hunt) >= max_consents {
    fail error.conflict("this hunt has too many requests for consent", code: "quota")
  }

  @consents.insert((hunt, id), Consent { terms, asked_at: tx.now })
  id
}

// Brings the consents up to date as these solvers begin a test.
fn State.settle_consents(edit self, hunt: Str, puzzle: Str, solvers: [Text]) {
  // It removes only waiting requests, and uses only the grant for this test.
  claim every key: InHunt {
    was = (old self).consents.row(key)
    @consents.row(key) == was or match (was, @consents.row(key)) {
      (some(gone), none) => gone.status == :waiting
      (some(grant), some(used)) => grant.status == :granted
        and used == Consent { ..grant, status: :used }
        and key.0 == hunt
        and (old self).on_file(hunt, key.1, puzzle, solvers) == grant
      else => false
    }
  }

  @withdraw_waiting(hunt, solvers)
  if @find_consent(hunt, puzzle, solvers) is some((key, consent)) and consent.status == :granted {
    @consents.put(key, Consent { ..consent, status: :used })
  }
}

// An editor may change the decision until the test has begun.
pub fn State.decide(edit self, editor: Editor, id: Str, decision: Decision) {
  var consent = error.found(@consents.get((editor.hunt, id)))
  if consent.status == :used {
    fail error.conflict("that test has begun", code: "already_used")
  }

  consent.status = match decision {
    :grant => :granted
    :refuse => :refused
  }

  consent.decided_by = editor.id
  @consents.put((editor.hunt, id), consent)
}

pub fn State.consents_with(
  self,
  editor: Editor,
  status: ConsentStatus,
  cursor: Str,
  limit: Int,
) -> Page<(Text, Consent)> {
  matching = @consents.all_with_key(it => it.status, (editor.hunt, status.name))
  matching.page(cursor, limit, ((_, id), consent) => (id, consent))
}
