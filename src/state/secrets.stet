// A hunt's secrets, and who has seen them. A secret has to be listed before anything can name it,
// since a misspelled name would otherwise pass for a secret that nobody has seen.
part of state

const max_secrets = 2_000

pub type Secret = Text where not it.is_blank() and it.size <= 64
pub type Secrets = List<Secret> where it.size <= max_secrets

pub fn State.secrets_of(self, editor: Editor) -> List<Text> { @all_secrets(editor.hunt) }

fn State.all_secrets(self, hunt: Str) -> List<Text> {
  @secrets.all().under(hunt).map(row => row.key().1)
}

pub fn State.add_secrets(edit self, tx: Tx, editor: Editor, names: [Text]) {
  for name in names {
    if not @secrets.has((editor.hunt, name)) { @secrets.insert((editor.hunt, name), tx.now) }
  }

  if @secrets.count_under(editor.hunt) > max_secrets {
    fail error.conflict("this hunt has too many secrets", code: "quota")
  }
}

// `field` is where the names are in the request.
fn State.check_listed(self, hunt: Str, names: [Text], field: Str) {
  if names.find_where(name => not @secrets.has((hunt, name))) is some(at) {
    unknown = error.bad_request("this hunt has no such secret", code: "unknown_secret")
    fail error.with_field(unknown, "{field}[{at}]")
  }
}

// Records what someone learned outside a test, as by writing the puzzle or overhearing its answer.
pub fn State.record_leak(edit self, editor: Editor, id: Str, secrets: [Text]) -> Person {
  if not @people.has((editor.hunt, id)) { fail error.not_found() }
  @check_listed(editor.hunt, secrets, "secrets")
  @show_secrets(editor.hunt, [id], secrets)
  @person(editor.hunt, id)
}

fn State.show_secrets(edit self, hunt: Str, ids: [Text], secrets: [Text]) {
  claim @have_seen(hunt, ids, secrets)

  for id in ids {
    var person = @person(hunt, id)
    person.seen.extend(secrets)
    @people.put((hunt, id), person)
  }
}
