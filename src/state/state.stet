// The stored data. Its tables are private, so routes reach rows only through State's methods, which
// take an Editor, a Volunteer or a Member to show who is asking.
part hunts, secrets, puzzles, teams, solving, consents, withdrawals, needs, queue, supply
part rules, specs, lemmas, privacy

import error
import json { Json }
import settings
import server/members
import server/saved_state { Tx }
import server/store { InMemory, Index, Indexes, Page, Table }
import /src/planner { max_team_size, Need, Obstacle, Ruling, Secret, Shortfall, Solver, TeamSize }
import /src/warnings { Warning }

// A hunt's id, and the id of something in it.
type InHunt = (Text, Text)

pub type State {
  hunts: Table<Text, Hunt, InMemory, HuntIndexes> = Table(),
  people: Table<InHunt, Person, InMemory, PersonIndexes> = Table(),
  secrets: Table<InHunt, Secret, InMemory, SecretIndexes> = Table(),  // by hunt and name
  puzzles: Table<InHunt, Puzzle> = Table(),
  revisions: Table<(Text, Text, Int), Revision> = Table(),  // by hunt, puzzle and number
  tests: Table<InHunt, Test, InMemory, TestIndexes> = Table(),
  consents: Table<InHunt, Consent, InMemory, ConsentIndexes> = Table(),
}

pub State is store.Tables

pub const database = saved_state.Database<State>.new()

pub type Title = Text where not it.is_blank() and it.char_count() <= 120
