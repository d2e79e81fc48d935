// Editors' reports of who could still test each puzzle.
part of state

pub data Supply {
  puzzle: Text,
  fresh_solvers: Size,
  fresh_teams: Size,
  counted_reserve: Size,
  future_tests: Int,
  warning: Warning?,
}

// How each unfinished puzzle stands.
pub fn State.supplies(self, editor: Editor) -> List<Supply> {
  claim every id: Text {
    @is_unfinished(editor.hunt, id) == any supply in result { supply.puzzle == id }
  }

  claim every supply in result { @is_true_supply(supply, editor.hunt, @teams(editor.hunt)) }

  teams = @teams(editor.hunt)
  pools = teams.map(team => @pool(team))
  @needs(editor.hunt).map(need => {
    fresh = warnings.fresh_for(need, pools)
    proof fresh_alike(self, editor.hunt, teams, pools, need)
    Supply {
      puzzle: need.puzzle,
      fresh_solvers: fresh.solvers,
      fresh_teams: fresh.teams,
      counted_reserve: need.counted_reserve,
      future_tests: need.future_tests,
      warning: warnings.warning(need, fresh),
    }
  })
}

// How a team stands toward one puzzle. `spoiled` are the members who aren't fresh solvers of it.
pub data Standing is Json { members: List<Text>, spoiled: List<Text>, fits: Bool }

// Every team's standing, in the order of their first members' names.
pub fn State.standings(self, editor: Editor, id: Str) -> List<Standing> {
  hunt = editor.hunt
  Puzzle { plan, revision } = @puzzle(editor, id)
  relies_on = @saved_revision(hunt, id, revision).relies_on
  standings = @teams(hunt).map(team => {
    spoiled = team.filter(
      key => not (@as_solver(key) is some(solver) and planner.is_fresh(solver, relies_on))
    )
    Standing {
      members: team.map(key => @name(key)).sorted(),
      spoiled: spoiled.map(key => @name(key)).sorted(),
      fits: plan.fits(team.size),
    }
  })

  standings.sorted_by(standing => standing.members[0])
}
