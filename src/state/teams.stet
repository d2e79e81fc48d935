// Teams, whose members take every test together. A team is just the people who have its id. Since a
// teammate's claim spoils you too, only you can put yourself in one, by an id that can't be
// guessed.
part of state

pub data Team { id: Text, names: List<Text> }

fn State.team_members(self, hunt: Str, team: Str) -> List<Text> {
  claim every id in result { @people.row((hunt, id))?.team == team }
  claim every id: Text {
    if @people.row((hunt, id))?.team == team { result.has(id) }
  }

  keys = @people.all_with_key(it => it.team, (hunt, team)).keys()
  prove every key in keys { key.0 == hunt and @people.row(key)?.team == team }
  keys.map(key => key.1)
}

// The volunteer and their teammates, in the order of their ids.
fn State.solvers_with(self, volunteer: Volunteer) -> List<Text> {
  claim result.has(volunteer.id)
  claim @leaves_no_teammate_out(volunteer.hunt, result)
  claim every solver in result {
    team = @people.row((volunteer.hunt, volunteer.id))?.team
    solver == volunteer.id
      or (team is not none and @people.row((volunteer.hunt, solver))?.team == team)
  }

  Volunteer { hunt, id } = volunteer
  solvers: List<Text> = if @person(hunt, id).team is some(team) {
    @team_members(hunt, team)
  } else {
    [id]
  }

  if not solvers.all(solver => @has_role(hunt, solver, :volunteer)) {
    panic("only a volunteer is in a team")
  }

  solvers
}

type TeamKey = joined(team: Text) | alone(person: InHunt)

fn State.team_key(self, person: InHunt) -> TeamKey {
  claim result == @team_of(person)

  team = @read_person(person, row => row.team)
  if team is some(id) { :joined(id) } else { :alone(person) }
}

// Each team's members. A volunteer in no team is a team of one.
fn State.teams(self, hunt: Str) -> List<List<InHunt>> {
  claim @are_teams(result, hunt)
  claim every relies_on: List<Secret> {
    result.sum(team => @fresh_among(team, relies_on))
      == @fresh_among(@people.keys_in(:under(hunt)), relies_on)
  }

  everyone = @everyone(hunt)
  volunteers = everyone.filter(key => @people.read(key, person => person.role) == :volunteer)
  groups = volunteers.group_by(key => @team_key(key))
  prove every key in volunteers { @team_key(key) == @team_of(key) }
  prove every team, group in groups {
    identical(group, volunteers.filter(key => @team_key(key) == team))
  }

  proof groups_are_teams(self, hunt, volunteers, groups)
  proof groups_have_all_fresh(self, everyone, volunteers, groups)
  groups.values()
}

pub fn State.team(self, volunteer: Volunteer) -> Team {
  id = error.found(@person(volunteer.hunt, volunteer.id).team)
  names = @team_members(volunteer.hunt, id).map(member => @name((volunteer.hunt, member)))
  Team { id, names }
}

pub fn State.form_team(edit self, edit tx: Tx, volunteer: Volunteer) {
  team = tx.new_id()
  if not @team_members(volunteer.hunt, team).is_empty() { panic("a new id isn't in use") }
  @set_team(volunteer, team)
}

pub fn State.join_team(edit self, volunteer: Volunteer, team: Str) {
  teammates = @team_members(volunteer.hunt, team)
  if teammates.is_empty() { fail error.not_found() }
  if teammates.has(volunteer.id) { return }
  if teammates.size >= max_team_size { fail error.conflict("that team is full", code: "quota") }

  // Otherwise a spoiled teammate could step out for the claim, and then come back.
  @check_idle(volunteer.hunt, teammates + [volunteer.id])
  @set_team(volunteer, team)
}

// They remain a solver of any test that's under way.
pub fn State.leave_team(edit self, volunteer: Volunteer) { @set_team(volunteer, none) }

fn State.set_team(edit self, volunteer: Volunteer, take team: Text?) {
  Volunteer { hunt, id } = volunteer
  person = @person(hunt, id)
  if person.team == team { return }
  @people.put((hunt, id), Person { ..person, team })
  @withdraw_waiting(hunt, [id])
}
