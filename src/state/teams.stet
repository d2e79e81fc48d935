// Teams, whose members take every test together. A team is just the people who have its id. Since a
// teammate's claim spoils you too, only you can put yourself in one, by an id that can't be
// guessed.
part of state

const max_team_size = 20

pub data Team { id: Text, names: List<Text> }

fn State.team_members(self, hunt: Str, team: Str) -> List<Text> {
  @people.all_with_key(it => it.team, (hunt, team)).map(row => row.key().1)
}

// The volunteer and their teammates, in the order of their ids.
fn State.solvers_with(self, volunteer: Volunteer) -> List<Text> {
  team = @person(volunteer.hunt, volunteer.id).team else return [volunteer.id]
  @team_members(volunteer.hunt, team)
}

pub fn State.team(self, volunteer: Volunteer) -> Team {
  id = error.found(@person(volunteer.hunt, volunteer.id).team)
  Team { id, names: @names_of(volunteer.hunt, @team_members(volunteer.hunt, id)) }
}

pub fn State.form_team(edit self, edit tx: Tx, volunteer: Volunteer) {
  @set_team(volunteer, tx.new_id())
}

pub fn State.join_team(edit self, volunteer: Volunteer, team: Str) {
  teammates = @team_members(volunteer.hunt, team)
  if teammates.is_empty() { fail error.not_found() }
  if teammates.has(volunteer.id) { return }
  if teammates.size >= max_team_size { fail error.conflict("that team is full", code: "quota") }

  // Otherwise a spoiled teammate could step out for the claim, and then come back.
  @check_idle(volunteer.hunt, teammates + [volunteer.id])
  @set_team(volunteer, team)
}

// They remain a solver of any test that's under way.
pub fn State.leave_team(edit self, volunteer: Volunteer) { @set_team(volunteer, none) }

fn State.set_team(edit self, volunteer: Volunteer, take team: Text?) {
  Volunteer { hunt, id } = volunteer
  @people.put((hunt, id), Person { ..@person(hunt, id), team })
  @withdraw_requests(hunt, [id])
}
