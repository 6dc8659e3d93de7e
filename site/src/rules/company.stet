// The facts that an analyst enters: who there is, what each department costs, and who uses it.
//
// A *party* is a department or a selling team, and is known by its position. The departments come
// first, so a department has the same position in `departments` as it has among the parties.
import json { Json }
import ./amounts { Amount }
import ./direction { set_apart }

// The board has a color for each department, and room for this many cards.
pub const max_departments = 8
pub const max_teams = 12
pub const max_name_length = 40

pub type Name = Text where 1 <= it.char_count() <= max_name_length

// `measure` is what usage is counted in, such as "tickets". `usage` has an item for each party.
pub data Department { name: Name, cost: Amount, measure: Name, usage: List<Amount> }

pub data Company { departments: List<Department>, teams: List<Name> }
  where departments.size <= max_departments
    and teams.size <= max_teams
    and every at, department in departments {
      department.usage.size == departments.size + teams.size and department.usage[at] == 0
    }

pub Company is Json

pub fn Department.shown_measure(self) -> Text { set_apart(@measure) }

pub fn Company.party_count(self) -> Size { @departments.size + @teams.size }

pub fn Company.is_team(self, party: Size) -> Bool { party >= @departments.size }

pub fn Company.party_of_team(self, team: Size) -> Size { @departments.size + team }

pub fn Company.team_parties(self) -> List<Size> {
  List<Size>.filled_by(@teams.size, team => @party_of_team(team))
}

pub fn Company.name_of(self, party: Size) -> Text {
  if @is_team(party) { @teams[party - @departments.size] } else { @departments[party].name }
}

pub fn Company.shown_name(self, party: Size) -> Text { set_apart(@name_of(party)) }

pub fn Company.names(self) -> List<Text> {
  List.filled_by(@party_count(), party => @name_of(party))
}

pub fn Company.usage(self, department: Size, user: Size) -> Amount {
  @departments[department].usage[user]
}

pub fn Company.total_cost(self) -> Int { @departments.sum(department => department.cost) }
