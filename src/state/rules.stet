// The rules that every change has to follow, whichever route makes it. One that breaks a rule saves
// nothing.
part of state

pub State is saved_state.Stored {
  keeps_members = true

  fn rules(before: State, after: State, edit tx: Tx) {
    State { hunts: _, people } = after  // A new table won't compile until it's listed here.

    editors_give_roles = people.all_changes(before.people, ((hunt, id), was, now) => {
      was?.role == now?.role
        or before.has_role(hunt, tx.user_id, :editor)
        or (id == tx.user_id and (now?.role == :removed or not before.hunts.has(hunt)))
    })

    kept_roles = tx.keeps_rule("only an editor gives someone a role", editors_give_roles)
    proved require kept_roles
  }
}
