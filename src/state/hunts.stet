// Hunts, the people in them, and who may act as what.
part of state

const max_hunts_founded = 20
const max_people = 1_000

pub data Hunt { name: Title, founder: Text }

data HuntIndexes { founder: Index<Text> }

HuntIndexes is Indexes<Text, Hunt> {
  fn add_keys(edit self, _id: Text, hunt: Hunt) { @founder.add(hunt.founder) }
}

// Someone who is removed keeps their row, so that they aren't fresh again if they come back.
pub type Role = editor | volunteer | removed

pub data Person {
  name: Text,
  role: Role,
  seen: Set<Secret> = Set(),
  team: Text? = none,
  only_leaked: Set<Secret> = Set(),  // the part of `seen` that's known to come from leaks alone
  role_changes: Int = 0,
}

data PersonIndexes { account: Index<Text>, edited_hunt: Index<Text>, team: Index<InHunt> }

PersonIndexes is Indexes<InHunt, Person> {
  fn add_keys(edit self, key: InHunt, person: Person) {
    (hunt, id) = key
    if person.role != :removed { @account.add(id) }
    if person.role == :editor { @edited_hunt.add(hunt) }
    if person.team is some(team) { @team.add((hunt, team)) }
  }
}

// ## Who is asking

pub check Member { pub readonly hunt: Text, pub readonly id: Text, role: Role }
pub check Editor { pub readonly hunt: Text, pub readonly id: Text }
pub check Volunteer { pub readonly hunt: Text, pub readonly id: Text }

fn Volunteer.as_member(self) -> Member { Member { hunt: @hunt, id: @id, role: :volunteer } }

fn State.has_role(self, hunt: Str, id: Str, role: Role) -> Bool {
  @people.read((hunt, id), person => person.role) == role
}

// To anyone outside it, a hunt doesn't exist.
pub fn State.member(self, hunt: Str, id: Str) -> Member {
  claim succeeds == (@people.row((hunt, id))?.role is some(:editor | :volunteer))
  claim if succeeds {
    result.hunt == hunt and result.id == id and @people.row((hunt, id))?.role == result.role
  }

  role = error.found(@people.get((hunt, id))).role
  if role == :removed { fail error.not_found() }
  Member { hunt, id, role }
}

pub fn State.editor(self, hunt: Str, id: Str) -> Editor {
  claim succeeds == (@people.row((hunt, id))?.role == :editor)

  if @member(hunt, id).role != :editor {
    fail error.forbidden("only an editor may do that", code: "not_an_editor")
  }

  Editor { hunt, id }
}

pub fn State.volunteer(self, hunt: Str, id: Str) -> Volunteer {
  if @member(hunt, id).role != :volunteer {
    fail error.forbidden("editors have seen every secret", code: "not_a_volunteer")
  }

  Volunteer { hunt, id }
}

// ## Hunts

// The operator's setting FOUNDERS. If it has no list, anyone may found a hunt.
pub data Founders { names: List<Text>? = none }

fn may_found(tx: Tx) -> Bool {
  founders = settings.Given<Founders>.get()
  names = founders.names else return true

  // Login finds a name that looks like an email address, though `by_name` doesn't.
  names.any(name => tx.members.any_by_name(name)?.id == tx.user_id)
}

// Returns the new hunt's id. Its founder is its first editor.
pub fn State.found_hunt(edit self, edit tx: Tx, take name: Title) -> Text {
  if not may_found(tx) {
    fail error.forbidden(
      "only those whom the operator lists may found a hunt",
      code: "not_a_founder",
    )
  }

  if @hunts.count_by(it => it.founder, tx.user_id) >= max_hunts_founded {
    fail error.conflict("you have founded too many hunts", code: "quota")
  }

  founder = tx.members.get(tx.user_id) else panic("a signed-in caller has an account")
  id = tx.new_id()
  @hunts.insert(id, Hunt { name, founder: tx.user_id })
  @people.insert((id, tx.user_id), Person { name: founder.name, role: :editor })
  id
}

pub data Membership { id: Text, name: Text, role: Role }

pub fn State.hunts_of(self, account: Str, cursor: Str, limit: Int) -> Page<Membership> {
  @people.all_with_key(it => it.account, account).page(cursor, limit, ((id, _), person) => {
    hunt = @hunts.get(id) else panic("hunts are never removed")
    Membership { id, name: hunt.name, role: person.role }
  })
}

// ## People

pub fn State.roster(self, editor: Editor, cursor: Str, limit: Int) -> Page<(Text, Person)> {
  @people.all().under(editor.hunt).page(cursor, limit, ((_, id), person) => (id, person))
}

// The account that an editor means by a name, which matches as at login. Anyone can sign up with an
// email address that isn't theirs, so such a name finds only someone who is or was in the hunt.
pub fn State.account_named(self, tx: Tx, editor: Editor, name: Str) -> members.Member? {
  account = try tx.members.any_by_name(name)
  if @people.has((editor.hunt, account.id)) { account } else { tx.members.by_name(name) }
}

// Adds the account to the hunt, or changes its role there.
pub fn State.enroll(edit self, editor: Editor, account: members.Member, role: Role) -> Person {
  if @people.has((editor.hunt, account.id)) {
    @change_role(editor.hunt, account.id, role)
  } else if @people.count_under(editor.hunt) < max_people {
    @people.insert((editor.hunt, account.id), Person { name: account.name, role })
  } else {
    fail error.conflict("this hunt has too many people", code: "quota")
  }

  @person(editor.hunt, account.id)
}

pub fn State.leave_hunt(edit self, member: Member) {
  @change_role(member.hunt, member.id, :removed)
}

fn State.change_role(edit self, hunt: Str, id: Str, role: Role) {
  var person = @person(hunt, id)
  if person.role == role { return }
  if person.role == :editor and @people.count_by(it => it.edited_hunt, hunt) == 1 {
    fail error.conflict("a hunt needs an editor", code: "last_editor")
  }

  // An editor can read everything, which spoils any test of theirs, and they take it all with them.
  if role == :editor or person.role == :editor { @abandon_test_of(hunt, id) }
  if person.role == :editor { person.see_for_good(@listed_secrets(hunt)) }
  person.role = role
  person.role_changes += 1
  person.team = none
  @people.put((hunt, id), person)
  @abandon_if_deserted(hunt, id)
  @withdraw_waiting(hunt, [id])
}

// It's 0 for someone who was never in the hunt.
pub fn State.role_changes(self, hunt: Str, id: Str) -> Int {
  @people.read((hunt, id), person => person.role_changes) else 0
}

fn State.everyone(self, hunt: Str) -> List<InHunt> { @people.keys_in(:under(hunt)) }

// A row may hold thousands of secrets, so code that visits many people reads just the field that it
// needs through this, and doesn't copy each row with `person`.
inline fn State.read_person<R: Owned>(self, key: InHunt, field: fn(Person) -> R) -> R {
  @people.read(key, field) else panic("a person's row is never removed")
}

fn State.person(self, hunt: Str, id: Str) -> Person { @read_person((hunt, id), person => person) }

fn State.name(self, key: InHunt) -> Text { @read_person(key, person => person.name) }

pub fn State.name_of(self, editor: Editor, id: Str) -> Text { @name((editor.hunt, id)) }
