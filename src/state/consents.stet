// Editors' consent to a test that would drop other puzzles below their reserves. It's for one
// revision, exactly these solvers, and no greater loss than the editor was shown.
part of state

const max_consents = 10_000

pub type ConsentStatus = waiting | granted | refused | used
pub type Decision = grant | refuse

pub data Terms {
  puzzle: Text,
  revision: RevisionNumber,
  solvers: List<Text>,
  shortfalls: List<Shortfall>,
}

pub data Consent {
  terms: Terms,
  asked_at: Moment,
  status: ConsentStatus = :waiting,
  decided_by: Text? = none,
}

// A hunt, a puzzle, its revision and the solvers.
type Subject = (Text, Text, Int, Text)

fn subject(hunt: Str, puzzle: Str, revision: Int, solvers: [Text]) -> Subject {
  (hunt, puzzle, revision, solvers.sorted().join(" "))  // An account's id has no spaces.
}

data ConsentIndexes {
  subject: Index<Subject>,
  status: Index<InHunt>,
  waiting_solver: Index<InHunt>,
}

ConsentIndexes is Indexes<InHunt, Consent> {
  fn add_keys(edit self, key: InHunt, consent: Consent) {
    hunt = key.0
    terms = consent.terms
    @subject.add_unique(subject(hunt, terms.puzzle, terms.revision, terms.solvers))
    @status.add((hunt, consent.status.name))
    if consent.status == :waiting {
      for id in terms.solvers { @waiting_solver.add((hunt, id)) }
    }
  }
}

// What's on file about these solvers taking the puzzle's latest revision.
fn State.find_consent(self, hunt: Str, puzzle: Str, solvers: [Text]) -> (InHunt, Consent)? {
  revision = @saved_puzzle(hunt, puzzle).revision
  @consents.find(it => it.subject, subject(hunt, puzzle, revision, solvers))
}

fn State.ruling(self, hunt: Str, puzzle: Str, solvers: [Text]) -> Ruling {
  (_, consent) = @find_consent(hunt, puzzle, solvers) else return :undecided
  is_from_editor = consent.decided_by is some(id) and @has_role(hunt, id, :editor)
  match consent.status {
    :granted if is_from_editor =>
      :granted(Map.of(consent.terms.shortfalls, shortfall => (shortfall.puzzle, shortfall.left)))
    :refused => :refused
    :waiting | :granted | :used => :undecided
  }
}

// Returns the request's id. If its terms have changed it gets a new id, so that an editor can't
// grant what they haven't read.
fn State.ask_consent(edit self, edit tx: Tx, hunt: Str, take terms: Terms) -> Text {
  if @find_consent(hunt, terms.puzzle, terms.solvers) is some((key, earlier)) {
    if earlier.status == :waiting and earlier.terms == terms { return key.1 }
    @consents.remove(key)
  }

  @withdraw_requests(hunt, terms.solvers)
  if @consents.count_under(hunt) >= max_consents {
    fail error.conflict("this hunt has too many requests for consent", code: "quota")
  }

  id = tx.new_id()
  @consents.insert((hunt, id), Consent { terms, asked_at: tx.now })
  id
}

// Brings the consents up to date as these solvers begin a test.
fn State.settle_consents(edit self, hunt: Str, puzzle: Str, solvers: [Text]) {
  @withdraw_requests(hunt, solvers)
  if @find_consent(hunt, puzzle, solvers) is some((key, consent)) and consent.status == :granted {
    @consents.put(key, Consent { ..consent, status: :used })
  }
}

fn State.withdraw_requests(edit self, hunt: Str, solvers: [Text]) {
  for id in solvers {
    for key in @consents.all_with_key(it => it.waiting_solver, (hunt, id)).keys() {
      @consents.remove(key)
    }
  }
}

// An editor may change the decision until the test has begun.
pub fn State.decide(edit self, editor: Editor, id: Str, decision: Decision) {
  var consent = error.found(@consents.get((editor.hunt, id)))
  if consent.status == :used {
    fail error.conflict("that test has begun", code: "already_used")
  }

  consent.status = match decision {
    :grant => :granted
    :refuse => :refused
  }

  consent.decided_by = editor.id
  @consents.put((editor.hunt, id), consent)
}

pub fn State.consents_with(
  self,
  editor: Editor,
  status: ConsentStatus,
  cursor: Str,
  limit: Int,
) -> Page<(Text, Consent)> {
  matching = @consents.all_with_key(it => it.status, (editor.hunt, status.name))
  matching.page(cursor, limit, ((_, id), consent) => (id, consent))
}
