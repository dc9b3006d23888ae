// Finds which way a surface faces from how high it stands in a cell's column, and in the columns
// beside that one. That's exact for a flat surface.

import vectors { vec3 }
import ./geometry { Vector }
import ./grid { Cell, Grid }

// A flat surface is within three cells along the steepest axis. The fourth is for when the gradient
// picks an axis that's only nearly the steepest.
const sharp_reach = 4

// A surface that rises by under half a cell per cell is in at most two cells of a column. In the
// next column, those are within this many cells.
const film_reach = 2

// A sharp column runs from a full cell to an empty one. A film's column is a few cells long, and a
// wall may stand in for either of those.
type Kind = sharp | film

// One way to read a grid as columns. `upward` is the step along the vertical axis, 1 or -1, that
// goes toward the empty side.
data Columns { cells: read Grid, kind: Kind, vertical: Int, upward: Int }

type Column = level(Level) | off_grid | no_level

data Level {
  // It's only for comparing with the columns beside this one, which are measured from the same
  // base. Each kind has the base that keeps the most digits: a sharp column's is the floor of the
  // cell that it's read from, and a film's is its own lower end.
  height: F64,

  // How far the level is from an end that the surface might run past. A sharp column has none.
  clearance: F64 = F64.infinity(),
}

// Returns a vector from the filled side to the empty side, or none if the columns have no levels.
// `downhill` is the gradient's rougher answer.
pub fn normal_at(cells: Grid, cell: Cell, downhill: Vector) -> Vector? {
  steepest = downhill.dominant_axis()
  if Columns.new(cells, :sharp, steepest, downhill).normal_at(cell) is some(found) { return found }

  // Where a film thins out to nothing, the gradient leans by 45 degrees and may pick the wrong
  // axis, so each one gets a try.
  for turn in 0..3 {
    vertical = (steepest + turn) % 3
    if downhill.component(vertical) == 0.0 or not is_film_near(cells, cell, vertical) { continue }
    if Columns.new(cells, :film, vertical, downhill).normal_at(cell) is some(found) { return found }
  }

  none
}

// Says whether the cell's column, or one beside it, ends nearby in a mixed cell at a wall.
//
// This is part of the answer, and isn't only there for speed. A film's columns ask less of a
// surface than sharp ones do, so without it they'd also overrule the gradient where there's no
// wall.
fn is_film_near(cells: Grid, cell: Cell, vertical: Int) -> Bool {
  for distance in [-cell[vertical], cells.counts[vertical] - 1 - cell[vertical]] {
    if distance.abs() > film_reach { continue }
    end = moved(cell, vertical, distance)
    for (turn, step) in [(0, 0), (1, -1), (1, 1), (2, -1), (2, 1)] {
      fraction = grid.fraction_in(cells, moved(end, (vertical + turn) % 3, step)) else continue
      if 0.0 < fraction < 1.0 { return true }
    }
  }

  false
}

fn Columns.new(cells: Grid, kind: Kind, vertical: Int, downhill: Vector) -> Columns {
  Columns { cells, kind, vertical, upward: if downhill.component(vertical) > 0.0 { 1 } else { -1 } }
}

// Returns the direction that's square to the slope of the levels, or none if they don't give one.
// This and `column_at` are inline so that each kind gets its own code, which saves a grid 10%.
inline fn Columns.normal_at(self, cell: Cell) -> Vector? {
  :level(own) = @column_at(cell) else return none

  var parts = [0.0; 3], rise = 0.0, clearance = own.clearance
  parts[@vertical] = F64(@upward)
  for axis in 0..3 {
    if axis == @vertical or @cells.counts[axis] == 1 { continue }
    (before, after) = (@column_at(moved(cell, axis, -1)), @column_at(moved(cell, axis, 1)))

    // One side alone is a poor guide to a curved surface, so it's only used beside a wall.
    (fall, nearest) = match (before, after) {
      (:level(a), :level(b)) => ((a.height - b.height) / 2.0, min(a.clearance, b.clearance))
      (:level(a), :off_grid) => (a.height - own.height, a.clearance)
      (:off_grid, :level(b)) => (own.height - b.height, b.clearance)
      else => return none
    }

    parts[axis] = fall
    (rise, clearance) = (rise + fall.abs(), min(clearance, nearest))
  }

  // A film that only touches the wall has half of its rise across a column to spare. With much
  // less, it runs into the wall, and the levels would make it too gentle.
  if @kind is :film and 4.0 * clearance <= rise { return none }
  vec3(parts[0], parts[1], parts[2])
}

inline fn Columns.column_at(self, start: Cell) -> Column {
  match @kind {
    :sharp => @sharp_column(start)
    :film => @film_column(start)
  }
}

// It only has a level if its fractions fall steadily from full to empty.
fn Columns.sharp_column(self, start: Cell) -> Column {
  first = grid.fraction_in(@cells, start) else return :off_grid
  var height = first

  // Add what's filled above the first cell, and take away what's missing below it.
  for (step, end) in [(@upward, 0.0), (-@upward, 1.0)] {
    var gap = first - end, distance = 0
    while gap != 0.0 {
      distance += 1
      if distance > sharp_reach { return :no_level }
      fraction = @fraction_from(start, step * distance) else return :off_grid
      if (fraction - end).abs() > gap.abs() { return :no_level }
      gap = fraction - end
      height += gap
    }
  }

  :level(Level { height })
}

// Adds up the cells that are near `start` and inside the grid. They only have a level if they fall
// as a gentle surface does.
fn Columns.film_column(self, start: Cell) -> Column {
  if grid.fraction_in(@cells, start) is none { return :off_grid }
  var height = 0.0, room = 0.0, last = 1.0, mixed = 0
  for distance in -film_reach..=film_reach {
    fraction = @fraction_from(start, @upward * distance) else continue
    mixed += Int(0.0 < fraction < 1.0)
    if fraction > last or mixed > 2 { return :no_level }
    (height, room, last) = (height + fraction, room + (1.0 - fraction), fraction)
  }

  :level(Level { height, clearance: min(height, room) })
}

fn Columns.fraction_from(self, start: Cell, distance: Int) -> F64? {
  grid.fraction_in(@cells, moved(start, @vertical, distance))
}

fn moved(cell: Cell, axis: Int, distance: Int) -> Cell {
  [
    cell[0] + distance * Int(axis == 0),
    cell[1] + distance * Int(axis == 1),
    cell[2] + distance * Int(axis == 2),
  ]
}
