// What an analyst has entered for each period.
import json { Json }
import ./company { Company, Name }
import ./direction { set_apart }

pub const max_periods = 12

// What a board's period is called until it's given a name.
pub const first_period: Name = "Period 1"

// No period may have this name, which stands for them all.
pub const all_periods: Name = "All periods"

pub data Period { name: Name, company: Company }

// The periods share their departments, measures and teams. Each has its own costs and usage.
pub data Books { periods: List<Period> }
  where 1 <= periods.size <= max_periods
    and every period in periods { is_alike(period.company, periods[0].company) }

pub Period is Json
pub Books is Json

pub fn Period.shown_name(self) -> Text { set_apart(@name) }

fn is_alike(one: Company, other: Company) -> Bool {
  one.teams == other.teams
    and one.departments.map(it => it.name) == other.departments.map(it => it.name)
    and one.departments.map(it => it.measure) == other.departments.map(it => it.measure)
}

pub fn Books.new(take company: Company) -> Books {
  Books { periods: [Period { name: first_period, company }] }
}

// This is for who there is, which is the same in each period. Its figures are only the first's.
pub fn Books.roster(self) -> read Company { @periods[0].company }

pub fn Books.department_count(self) -> Size { @periods[0].company.departments.size }

pub fn Books.names(self) -> List<Name> { @periods.map(period => period.name) }

pub fn Books.has_several(self) -> Bool { @periods.size > 1 }

pub fn Books.total_cost(self) -> Int { @periods.sum(period => period.company.total_cost()) }

// A period that has been chosen, and where it stood among how many.
pub type Choice { name: Name, position: Size, count: Size }

pub fn Choice.new(books: Books, position: Size) -> Choice {
  Choice { name: books.periods[position].name, position, count: books.periods.size }
}

// Finds the period after other changes, which may have moved it, renamed it or removed it.
pub fn Choice.position_in(self, books: Books) -> Size? {
  if books.names().find(@name) is some(at) { return at }
  if books.periods.size == @count { @position } else { none }
}
