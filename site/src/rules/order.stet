// Which column each department is in. Columns count from 0, and none is left empty.
import json { Json }
import ./laws { is_added, is_largest_first, is_moved, stand_alike }

pub data Order { columns: List<Size> }
  where every column in columns {
    column < columns.size and (column == 0 or columns.has(column - 1))
  }

pub Order is Json

// Where a department is put: in a column that's there, or in a new one just before it.
pub type Place = within(Size) | before(Size)

// Makes an order from ranks that may have gaps between them. Equal ranks share a column.
pub fn Order.ranked(ranks: [Int]) -> Order {
  claim stand_alike(result.columns, ranks)

  distinct = Set.of(ranks)
  Order { columns: ranks.map(rank => distinct.count(other => other < rank)) }
}

// With every department in one column, they charge only the selling teams.
pub fn Order.side_by_side(departments: Size) -> Order {
  Order { columns: List.filled(departments, 0) }
}

// A column for each department, by falling cost. Of two that are equal, the first goes to the left.
pub fn Order.largest_first(costs: [Int]) -> Order {
  claim is_largest_first(result, costs)

  // A cent outweighs any difference of position, so positions only settle ties.
  Order.ranked(List.filled_by(costs.size, at => at - costs[at] * costs.size))
}

pub fn Order.column_count(self) -> Size {
  claim every column in @columns { column < result }
  claim result == 0 or @columns.has(result - 1)

  if @columns.max() is some(last) { last + 1 } else { 0 }
}

pub fn Order.left_to_right(self) -> List<Size> {
  List<Size>.filled_by(@columns.size, at => at).sorted_by(at => @columns[at])
}

pub fn Order.departments_in(self, column: Size) -> List<Size> {
  @left_to_right().filter(at => @columns[at] == column)
}

// The selling teams, which come after the departments among the parties, are right of them all.
pub fn Order.is_right_of(self, party: Size, department: Size) -> Bool {
  party >= @columns.size or @columns[party] > @columns[department]
}

pub fn Order.moved(self, department: Size, place: Place) -> Order {
  claim is_moved(self, department, place, result)

  // The columns get the odd ranks, which leaves an even one free on either side of each.
  var ranks: List<Int> = @columns.map(column => 2 * column + 1)
  ranks[department] = match place {
    :within(column) => 2 * column + 1
    :before(column) => 2 * column
  }

  Order.ranked(ranks)
}

// Every place that a department could be put, from left to right.
pub fn Order.places(self) -> List<Place> {
  claim result.size == 2 * @column_count() + 1
  claim every column in 0..=@column_count() { result[2 * column] == :before(column) }
  claim every column in 0..@column_count() { result[2 * column + 1] == :within(column) }

  List.filled_by(2 * @column_count() + 1, at => if at % 2 == 0 {
    Place.before(at / 2)
  } else {
    Place.within(at / 2)
  })
}

// Adds a department after the others.
pub fn Order.with_another(self, place: Place) -> Order {
  claim is_added(self, place, result)

  Order { columns: @columns + [0] }.moved(@columns.size, place)
}

pub fn Order.without(self, department: Size) -> Order {
  claim stand_alike(result.columns, @columns.without(department))

  var ranks: List<Int> = @columns.map(column => Int(column))
  _ = ranks.remove(department)
  Order.ranked(ranks)
}
