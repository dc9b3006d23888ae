// Runs large inputs through the package as a user would import it, and prints how long each takes.

import math { pi }
import vectors { vec3 }
import waterline { Dipstick, Gauge, Grid, Point, Polyhedron }
import ./meshes { Mesh }

data Wrong { what: Text }

fn main() {
  cut_a_fine_ball(300, 400)
  check_a_rounded_ball(300, 400)
  check_a_tilted_tank(40_000)
  check_a_jagged_lid(80_000)
  make_a_round_tanks_tables(5_000)
  make_a_fine_balls_table(300, 400)
  make_tables_at_any_tilt(20_000)
  split_round_tanks(5_000)
  rebuild_a_large_sea(256)
}

fn cut_a_fine_ball(bands: Size, sides: Size) {
  (vertices, faces) = meshes.globe(bands, sides)
  solid = timed("check {vertices.size} vertices", () => Polyhedron.new(vertices, faces))
  up = vec3(0.3, -0.4, 1.0)
  gauge = timed("make a gauge", () => Gauge.new(solid, up))
  plane = timed("place a plane", () => gauge.plane_at(0.15625))
  cut = timed("cut", () => waterline.cut(solid, up, 0.15625))

  // That's the fraction of a true ball that's below half its radius.
  check(plane.height.is_near(-0.5, 1e-3), "the plane's height")
  below = cut.below else fail Wrong { what: "the lower piece" }
  above = cut.above else fail Wrong { what: "the upper piece" }
  check((below.volume / solid.volume).is_near(0.15625, 1e-14), "the lower volume")
  check((above.volume / solid.volume).is_near(0.84375, 1e-14), "the upper volume")

  faces_made = timed("give a piece as triangles", () => below.triangulated()).faces
  check(faces_made.size == 2 * below.vertices.size - 4, "the number of the piece's triangles")

  fraction = timed("tell a fraction", () => gauge.fraction_at(plane.height))
  again = timed("cut at a plane", () => waterline.cut_at(solid, plane))
  check(fraction.is_near(0.15625, 1e-14), "the fraction below the plane")
  check(again.fraction.is_near(0.15625, 1e-14), "the fraction of the cut at the plane")
  check(again.face.size == cut.face.size, "the face of the cut at the plane")

  // This fails unless a piece is closed and convex.
  for piece in [below, above] {
    _ = Polyhedron.new(piece.vertices, piece.faces, piece.precision)
  }
}

// Its faces are only about ten times as wide as the precision, so their own normals are poor.
fn check_a_rounded_ball(bands: Size, sides: Size) {
  (exact, faces) = meshes.globe(bands, sides)
  rounded = meshes.rounded(exact, 3)
  _ = timed("check {rounded.size} rounded vertices", () => Polyhedron.new(rounded, faces, 0.001))

  // This presses a smooth dimple into its side, which is 0.01 deep and 0.45 across.
  dimpled = rounded.map(
    vertex => vec3(
      min(vertex.x, 0.965 + 0.2 * (vertex.y * vertex.y + vertex.z * vertex.z)),
      vertex.y,
      vertex.z,
    )
  )
  _ = Polyhedron.new(dimpled, faces, 0.001) catch :not_convex(_, _) { return }
  fail Wrong { what: "a dimple was accepted" }
}

// Eight times the vertices take about 8 times as long. They'd take 64 times as long if each
// triangle in a flat end had to try all of that end's vertices.
fn check_a_tilted_tank(sides: Size) {
  (small, large) = (time_to_check_a_tank(sides / 8), time_to_check_a_tank(sides))
  Console.print("check a tilted tank of {2 * sides} vertices: {large}")
  check(large < small * 28, "the time to check a tilted tank")
}

fn time_to_check_a_tank(sides: Size) -> Duration {
  (vertices, faces) = with_fanned_ends(
    placed_tank(sides, vec3(2.0, 3.0, 6.0), vec3(6.0, 2.0, -3.0), vec3(-9.0, 18.0, -6.0))
  )
  best_time(() => { _ = Polyhedron.new(copy vertices, copy faces) })
}

// Eight times the corners take about 10 times as long. They'd take 64 times as long if each edge
// had to try all of the others.
fn check_a_jagged_lid(bends: Size) {
  (small, large) = (time_to_check_a_lid(bends / 8), time_to_check_a_lid(bends))
  Console.print("check a lid whose seam has {bends} bends: {large}")
  check(large < small * 28, "the time to check a jagged lid")
}

fn time_to_check_a_lid(bends: Size) -> Duration {
  seam = List.filled_by(bends, i => (F64(i + 1) / F64(bends + 1), 0.5 + 0.4 * F64(i * i).sin()))
  (vertices, faces) = meshes.seamed_cube(seam)
  best_time(() => { _ = Polyhedron.new(copy vertices, copy faces) })
}

// The tank slopes and rolls a little, so no two of its vertices have the same height.
fn make_a_round_tanks_tables(sides: Size) {
  (vertices, faces) = with_fanned_ends(meshes.round_tank(sides, [1.0, 1.0]))
  gauge = Gauge.new(Polyhedron.new(vertices, faces), vec3(0.035, 0.01, 1.0))
  stick = Dipstick.new(gauge, vec3(3.0, 0.0, -1.0), vec3(3.0, 0.0, 1.0))

  // The 2,001 rows share the search, so they take less time than 450 readings do alone.
  alone = best_time(() => {
    for i in 0..450 { _ = stick.contents_at(F64(i) / 225.0) }
  })

  check(best_time(() => { _ = stick.table(0.001) }) < alone, "the time for a millimeter table")

  for steps in [2_000, 999_999] {
    job = "make a table of {steps + 1} rows for {vertices.size} vertices"
    rows = timed(job, () => stick.table(2.0 / F64(steps)))
    check(rows.size == steps + 1, "the number of rows")
    check(rows.map(row => row.contents.least_volume).is_sorted(), "the order of the rows")
    check(rows[steps / 2].contents.least_volume.is_near(3.0 * pi, 1e-4), "the middle row")
    for at in 0..=steps by steps / 50 {
      check(rows[at].contents == stick.contents_at(rows[at].reading), "row {at}")
    }
  }
}

fn make_a_fine_balls_table(bands: Size, sides: Size) {
  (vertices, faces) = meshes.globe(bands, sides)
  gauge =
    Gauge.new(Polyhedron.new(vertices.map(vertex => vertex * 5.0), faces), vec3(0.035, 0.01, 1.0))
  stick = Dipstick.new(gauge, vec3(0.0, 0.0, -5.0), vec3(0.0, 0.0, 5.0))
  start = Clock.monotonic()
  rows = timed("make a table for a tilted ball", () => stick.table(0.001))
  check(Clock.monotonic() - start < 10s, "the time for the ball's table")
  check(rows.size == 10_001, "the number of the ball's rows")
  check(rows[5_000].contents.least_fraction.is_near(0.5, 1e-14), "the ball's middle row")
  for at in 0..rows.size by 100 {
    check(rows[at].contents == stick.contents_at(rows[at].reading), "the ball's row {at}")
  }
}

// A table of 10,001 rows takes as long as some dozens of readings. It would take thousands, if each
// row had to visit every triangle that it crosses, since a long tank's are as long as the tank.
fn make_tables_at_any_tilt(size: Size) {
  for (vertices, faces) in [
    meshes.globe(size / 200, 200),
    with_fanned_ends(meshes.round_tank(size / 2, [1.0, 1.0])),
    meshes.cone(size),
  ] {
    solid = Polyhedron.new(vertices, faces)
    for tilt in [0.0, 1e-6, 0.035, 0.4, 1.2, pi / 2.0] {
      gauge = Gauge.new(solid, vec3(tilt.sin(), 0.3 * tilt.sin(), tilt.cos()))
      (foot, top) = (gauge.plane_at(0.0).height, gauge.plane_at(1.0).height)
      stick = Dipstick.new(gauge, gauge.up * foot, gauge.up * top)
      alone = best_time(() => { _ = stick.contents_at(0.4 * stick.length) })
      together = best_time(() => { _ = stick.table(stick.length / 10_000.0) })
      check(
        together < alone * 400,
        "the time for a table at a tilt of {tilt}: {together} against {alone}",
      )
    }
  }
}

fn split_round_tanks(sides: Size) {
  (vertices, faces) =
    placed_tank(sides, vec3(0.0, 0.6, 0.8), vec3(0.0, -0.8, 0.6), vec3(6.0, 0.0, 0.0))
  tank = split_in_time("a round tank", Polyhedron.new(vertices, faces))
  check(tank.faces.size == 4 * sides - 4, "the number of the tank's triangles")

  // These ends, and the cut face of a tank of triangles, have many corners that are in a line.
  rounded = meshes.rounded(vertices, 3)
  _ = split_in_time("a rounded tank", Polyhedron.new(rounded, faces, 0.001))
  cut = waterline.cut(tank, vec3(1.0, 0.1, 0.5), 0.1)
  for piece in [cut.below, cut.above] {
    _ = split_in_time("a piece", piece else fail Wrong { what: "a piece of the tank" })
  }
}

fn split_in_time(name: Str, solid: Polyhedron) -> Polyhedron {
  start = Clock.monotonic()
  made =
    timed("give {name} of {solid.vertices.size} vertices as triangles", () => solid.triangulated())
  check(Clock.monotonic() - start < 20s, "the time for {name}")
  check(made.faces.all(face => face.size == 3), "the faces of {name}")
  check((made.volume / solid.volume).is_near(1.0, 1e-12), "the volume of {name}")

  // This fails unless it's closed, and no triangle is folded over.
  Polyhedron.new(made.vertices, made.faces, made.precision)
}

// Makes a round tank whose radii are `x` and `y`, and whose axis is `z`.
fn placed_tank(sides: Size, x: Point, y: Point, z: Point) -> Mesh {
  (vertices, faces) = meshes.round_tank(sides, [1.0, 1.0])
  (vertices.map(vertex => x * vertex.y + y * vertex.z + z * (vertex.x / 6.0)), faces)
}

// Splits a round tank's two ends into fans of triangles. They're listed from each end in turn,
// which is the slowest to check, since one face's plane is then no help with the next.
fn with_fanned_ends(tank: Mesh) -> Mesh {
  (vertices, faces) = tank
  sides = faces.size - 2
  var fanned = copy faces[..sides]
  for i in 2..sides {
    fanned.append([[0, i, i - 1], [sides, sides + i - 1, sides + i]])
  }

  (vertices, fanned)
}

fn rebuild_a_large_sea(count: Size) {
  sea = List.filled_by(count * count * count, i => {
    (x, y, z) = (F64(i % count), F64(i / count % count), F64(i / count / count))
    (F64(count) / 2.0 + 10.0 * (x / 20.0).sin() * (y / 30.0).cos() - z).clamp(0.0, 1.0)
  })

  mixed = sea.count(fraction => 0.0 < fraction < 1.0)
  cells = timed("check {sea.size} cells", () => Grid.new([count, count, count], sea))
  facets = timed("rebuild {mixed} facets", () => waterline.reconstruct(cells))
  check(facets.size == mixed, "the number of facets")
  check(facets.all(facet => not facet.is_unclear and facet.plane.normal.z > 0.85), "a direction")
}

fn timed<T: Owned, E>(job: Str, work: fn() -> T fails E) -> T fails E {
  start = Clock.monotonic()
  made = work()
  Console.print("{job}: {Clock.monotonic() - start}")
  made
}

// Takes the best of a few runs, since the machine may be busy.
fn best_time<E>(work: fn() fails E) -> Duration fails E {
  var best = 1h
  for _ in 0..4 {
    start = Clock.monotonic()
    work()
    best = min(best, Clock.monotonic() - start)
  }

  best
}

fn check(is_right: Bool, what: Str) {
  if not is_right { fail Wrong { what } }
}
