// Reads a dipstick in a tilted tank, and then rebuilds a wave from a grid of fractions.

import vectors { vec3 }
import waterline { Dipstick, Gauge, Grid, Polyhedron }

fn main() {
  show_tank()
  show_wave()
}

fn show_tank() {
  // A trough, 2 m long and 1 m deep, with a V for a cross section.
  tank = Polyhedron.new(
    [
      vec3(0.0, 0.0, 0.0),
      vec3(0.0, 0.5, 1.0),
      vec3(0.0, -0.5, 1.0),
      vec3(2.0, 0.0, 0.0),
      vec3(2.0, 0.5, 1.0),
      vec3(2.0, -0.5, 1.0),
    ],
    [[0, 2, 1], [3, 4, 5], [0, 1, 4, 3], [1, 2, 5, 4], [2, 0, 3, 5]],
  )

  // It's parked on a slope, so "up" leans toward one end.
  slope = F64(10).to_radians()
  up = vec3(slope.sin(), 0.0, slope.cos())

  Console.print("A tank of {liters(tank.volume)} on a slope of 10 degrees")

  // The dipstick runs from the middle of the keel to the lid.
  stick = Dipstick.new(Gauge.new(tank, up), foot: vec3(1.0, 0.0, 0.0), top: vec3(1.0, 0.0, 1.0))
  for percent in [0, 10, 25, 50, 75, 100] {
    finding = match stick.reading_at(F64(percent) / 100.0) {
      :dry => "is dry"
      :wet(reading) => "reads {reading.to_fixed(3)} m"
      :covered => "is covered"
    }

    Console.print("  {percent}% full: the dipstick {finding}")
  }

  cut = waterline.cut(tank, up, 0.25)
  if cut.below is some(fuel) {
    Console.print(
      "  At 25% the fuel is {liters(fuel.volume)}, and its surface has {cut.face.size} corners"
    )
  }

  Console.print("The table that hangs by it")
  for row in stick.table(0.2) {
    (least, greatest) = (row.contents.least_volume, row.contents.greatest_volume)
    held = if least == greatest { liters(least) } else { "{liters(least)} to {liters(greatest)}" }
    Console.print("  {row.reading.to_fixed(1)} m: {held}")
  }
}

fn show_wave() {
  // The grid is one cell thick, and its rows are listed from the bottom up.
  bottom: List<F64> = [1.0, 1.0, 1.0, 1.0, 1.0]
  wave: List<F64> = [0.2, 0.5, 0.8, 0.5, 0.2]
  air: List<F64> = [0.0, 0.0, 0.0, 0.0, 0.0]
  spray: List<F64> = [0.0, 0.0, 0.1, 0.0, 0.0]
  cells = Grid.new([5, 1, 5], bottom + wave + air + spray + air)

  Console.print("A wave, with a drop of spray over it")
  for facet in waterline.reconstruct(cells) {
    lean = facet.plane.normal.x.asin().to_degrees()
    finding = if facet.is_unclear {
      "has no clear direction"
    } else {
      "leans {lean.to_fixed(1)} degrees"
    }

    Console.print("  The facet in column {facet.cell[0]}, row {facet.cell[2]} {finding}")
  }
}

fn liters(cubic_meters: F64) -> Text { "{(cubic_meters * 1000.0).to_fixed(0)} L" }
