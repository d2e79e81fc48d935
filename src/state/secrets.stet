// A hunt's secrets, and who has seen them. A secret has to be listed before anything can name it,
// since a misspelled name would otherwise pass for a secret that nobody has seen.
//
// Listing gives it a number, which is all that other rows hold. A claim reads what everyone has
// seen, and names would make that too slow and too large.
part of state

const max_secrets = 2_000

pub type SecretName = Text where not it.is_blank() and it.size <= 64
pub type SecretNames = List<SecretName> where it.size <= max_secrets

data SecretIndexes { number: Index<(Text, Secret)> }

SecretIndexes is Indexes<InHunt, Secret> {
  fn add_keys(edit self, key: InHunt, secret: Secret) { @number.add_unique((key.0, secret)) }
}

pub fn State.secrets_of(self, editor: Editor) -> List<Text> {
  @secrets.all().under(editor.hunt).map(row => row.key().1)
}

fn State.listed_secrets(self, hunt: Str) -> List<Secret> {
  claim every name: Text {
    if @secrets.row((hunt, name)) is some(secret) { result.has(secret) }
  }

  @secrets.all().under(hunt).values()
}

pub fn State.add_secrets(edit self, editor: Editor, names: [Text]) {
  for name in names {
    if @secrets.has((editor.hunt, name)) { continue }
    listed = @secrets.count_under(editor.hunt)
    if listed >= max_secrets {
      fail error.conflict("this hunt has too many secrets", code: "quota")
    }

    @secrets.insert((editor.hunt, name), Secret(listed))
  }
}

// `field` is where the names are in the request.
pub fn State.secrets_named(self, editor: Editor, names: [Text], field: Str) -> List<Secret> {
  claim every secret: Secret {
    if succeeds { result.has(secret) == @is_named(editor.hunt, names, secret) }
  }

  var secrets = List<Secret>()
  for at, name in names {
    secret = @secrets.get((editor.hunt, name)) else {
      unknown = error.bad_request("this hunt has no such secret", code: "unknown_secret")
      fail error.with_field(unknown, "{field}[{at}]")
    }

    secrets.push(secret)
  }

  secrets
}

pub fn State.secret_names(self, editor: Editor, secrets: [Secret]) -> List<SecretName> {
  secrets.map(secret => {
    (key, _) =
      @secrets.find(it => it.number, (editor.hunt, secret)) else panic("a secret stays listed")
    SecretName(key.1)
  })
}

// Records what someone learned outside a test, as by writing the puzzle or overhearing its answer.
pub fn State.record_leak(edit self, editor: Editor, id: Str, names: [Text]) -> Person {
  // It abandons just the test that the leak spoils.
  claim every key: InHunt {
    if succeeds {
      was = (old self).tests.row(key)
      if was is some(test)
          and key.0 == editor.hunt
          and (old self).leak_spoils(key.0, id, names, test) {
        @tests.row(key) == Test { ..test, progress: :abandoned }
      } else {
        @tests.row(key) == was
      }
    }
  }

  // Each secret that it adds to their record can be taken back.
  claim every secret: Secret {
    was = (old self).knowledge((editor.hunt, id), secret)
    is_new = succeeds and was == :unseen and @is_named(editor.hunt, names, secret)
    @knowledge((editor.hunt, id), secret) == if is_new { :leaked } else { was }
  }

  var person = error.found(@people.get((editor.hunt, id)))
  leaked = @secrets_named(editor, names, "secrets")
  person.only_leaked.extend(leaked.filter(secret => not person.seen.has(secret)))
  person.seen.extend(leaked)
  @people.put((editor.hunt, id), person)
  @abandon_if_spoiled(editor.hunt, id, leaked)
  person
}

// A secret stays on their record if they also saw it in a test or as an editor, or may have.
pub fn State.retract_leak(edit self, editor: Editor, id: Str, names: [Text]) -> Person {
  claim succeeds == (old self).is_valid_leak(editor.hunt, id, names)
  claim if fails { identical(self, old self) } else { @people.row((editor.hunt, id)) == result }

  // It changes no other row, and nobody's role or team.
  claim identical(self, State { ..old self, people: @people })
  claim every key: InHunt {
    (was, now) = ((old self).people.row(key), @people.row(key))
    if key == (editor.hunt, id) {
      now?.name == was?.name and now?.role == was?.role and now?.team == was?.team
    } else {
      identical(now, was)
    }
  }

  // Just the named secrets that they had only from a leak come off their record.
  claim every secret: Secret {
    was = (old self).knowledge((editor.hunt, id), secret)
    is_mistaken = succeeds and was == :leaked and @is_named(editor.hunt, names, secret)
    @knowledge((editor.hunt, id), secret) == if is_mistaken { :unseen } else { was }
  }

  var person = error.found(@people.get((editor.hunt, id)))
  named = Set.of(@secrets_named(editor, names, "secrets"))
  mistaken = named.intersection(person.only_leaked)
  person.seen.remove_all(mistaken)
  person.only_leaked.remove_all(mistaken)
  @people.put((editor.hunt, id), person)
  person
}

// Records what this service showed them, which they know even if a leak of it was a mistake.
fn Person.see_for_good(edit self, secrets: [Secret]) {
  claim every secret: Secret {
    @seen.has(secret) == ((old @seen).has(secret) or secrets.has(secret))
      and @only_leaked.has(secret) == ((old @only_leaked).has(secret) and not secrets.has(secret))
  }

  @seen.extend(secrets)
  for secret in secrets { @only_leaked.swap_remove(secret) }
}

fn State.show_secrets(edit self, hunt: Str, ids: [Text], secrets: [Secret]) {
  claim @have_seen_for_good(hunt, ids, secrets)
  claim every key: InHunt {
    every secret: Secret {
      if @knows(key, secret) and not (old self).knows(key, secret) {
        key.0 == hunt and ids.has(key.1) and secrets.has(secret)
      }
    }
  }

  for id in ids {
    var person = @person(hunt, id)
    person.see_for_good(secrets)
    @people.put((hunt, id), person)
  }
}
