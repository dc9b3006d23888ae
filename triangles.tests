import random { Rng }
import vectors { vec3 }
import ./clip
import ./cutting
import ./gauge { Gauge }
import ./geometry { Plane, Point, Vector }
import ./model
import ./polyhedron { Polyhedron }
import ./samples
import ./test/meshes

fn area_of(solid: Polyhedron, face: [Int]) -> Vector { samples.area_of(corners_of(solid, face)) }

fn corners_of(solid: Polyhedron, face: [Int]) -> List<Point> {
  face.map(corner => solid.vertices[corner])
}

fn width_of(solid: Polyhedron, triangle: [Int]) -> F64 { model.width(corners_of(solid, triangle)) }

fn rounding_of(solid: Polyhedron) -> F64 {
  2e-15 * (solid.vertices.map(vertex => vertex.length()).max() else 0.0)
}

// Counts the triangles whose corners are in a line, to within rounding.
fn flats_of(solid: Polyhedron) -> Int {
  limit = 5.0 * rounding_of(solid)
  solid.faces.count(face => width_of(solid, face) <= limit)
}

// Triangles that fit together are inside their face unless one faces backward. After a grazing cut
// that can't always be helped: a face may cross itself, or need a diagonal that's an edge already.
// So if one does, the model tries every other way.
fn check_cover(solid: Polyhedron, face: [Int], parts: [Face], made: [Face], blur: F64) {
  expect model.is_tiling(face, parts)

  // A narrow face's own area may be lost in the blur.
  area = area_of(solid, face)
  is_clear = area.x.hypot(area.y).hypot(area.z) > blur * geometry.perimeter(solid.vertices, face)
  widest = parts.max_by(part => width_of(solid, part)) else panic("there are triangles")
  up = geometry.unit(if is_clear { area } else { area_of(solid, widest) }) else return
  if not parts.any(part => is_backward(solid, part, up, 4.0 * blur)) { return }

  // In a sliver that's all blur, faces lie on each other, and one may take another's only diagonal.
  rivals = if solid.tolerance() > 1.0 {
    made.filter(other => not parts.has(other))
  } else {
    solid.faces.filter(other => other != face)
  }

  taken = Set.of(rivals.flat_map(other => sides_of(other)))
  ups: List<Vector> = if is_clear { [up] } else { [up, -up] }
  for side in ups {
    faults = model.fewest_faults(face, part => {
      Int(is_backward(solid, part, side, 2.0 * blur) or sides_of(part).any(edge => taken.has(edge)))
    })

    expect faults > 0
  }
}

fn is_backward(solid: Polyhedron, triangle: [Int], up: Vector, limit: F64) -> Bool {
  area_of(solid, triangle).dot(up) < 0.0 and width_of(solid, triangle) > limit
}

fn sides_of(face: [Int]) -> List<(Int, Int)> {
  List.filled_by(face.size, i => (face[i], face[(i + 1) % face.size]))
}

// Asks for a solid's triangles, and checks all that a caller is promised.
fn checked_triangles(solid: Polyhedron) -> Polyhedron {
  made = solid.triangulated()
  expect made.vertices == solid.vertices and made.precision == solid.precision
  expect made.faces.all(face => face.size == 3)
  expect model.is_closed(made.vertices.size, made.faces)
  expect (made.volume / solid.volume).is_near(1.0, solid.tolerance())
  expect (model.volume(made) / solid.volume).is_near(1.0, solid.tolerance())

  blur = solid.precision + rounding_of(solid)
  var first = 0
  for face in solid.faces {
    parts = made.faces[first..first + face.size - 2]
    if face.size == 3 {
      expect parts[0] == face
    } else {
      check_cover(solid, face, parts, made.faces, blur)
    }

    first += parts.size
  }

  expect first == made.faces.size
  made
}

test "a cube gives two triangles for each face, in order" {
  cube = samples.cube()
  made = checked_triangles(cube)
  expect made.vertices.size == 8 and made.faces.size == 12 and made.volume == 1.0
  for at, triangle in made.faces {
    expect area_of(made, triangle) == area_of(cube, cube.faces[at / 2]) / 2.0
  }
}

test "a solid of triangles comes back as it is" {
  solid = each(samples.tetrahedron(), samples.cube().triangulated())
  expect checked_triangles(solid).faces == solid.faces
}

test "half of a cube gives 16 triangles, of which four are its cut face" {
  halves = cutting.cut(samples.cube(), vec3(1.0, 1.0, 1.0), 0.5)
  made = checked_triangles(each(halves.below, halves.above) else panic("neither is empty"))
  expect made.vertices.size == 10 and made.faces.size == 16 and made.volume.is_near(0.5, 1e-15)

  heights = made.vertices.map(vertex => vertex.dot(halves.plane.normal) - halves.plane.height)
  in_plane = made.faces.filter(face => face.all(corner => heights[corner].abs() < 1e-15))
  expect in_plane.size == 4
  expect in_plane.map(face => area_of(made, face).length()).sum().to_fixed(5) == "1.29904"
}

test "a box of triangles is gauged like the box" {
  gauge = Gauge.new(checked_triangles(samples.box_tank()), vec3(3.0, 0.0, 4.0))
  expect gauge.fraction_at(0.8).is_near(1.0 / 3.0, 1e-15)
  expect gauge.plane_at(0.5).height.is_near(1.0, 1e-15)
}

test "a round tank of 5,000 sides gives 19,996 triangles" {
  (vertices, faces) = meshes.round_tank(5_000, [1.0, 1.0])
  expect checked_triangles(Polyhedron.new(vertices, faces)).faces.size == 19_996
}

test "a solid's triangles make a solid that's cut like any other" (seed: u32) {
  var rng = random.new(seed)
  solid = samples.any_solid(edit rng)
  made = checked_triangles(solid)
  expect solid.triangulated().faces == made.faces
  expect Polyhedron.new(made.vertices, made.faces).faces == made.faces

  fraction = samples.awkward_fraction(edit rng)
  cut = cutting.cut(made, samples.awkward_direction(made, edit rng), fraction)
  expect model.fraction_below(solid, cut.plane).is_near(fraction, model.rounding_limit(solid))
  expect ((cut.below?.volume else 0.0) / solid.volume).is_near(fraction, solid.tolerance())
}

test "an arrowhead is split through its notch, whichever corner it starts from" {
  (cube, start) = (samples.cube(), each(0..4))
  arrowhead: Face = [5, 8, 6, 4]
  lid: List<Face> = [arrowhead[start..] + arrowhead[..start], [5, 7, 8], [7, 6, 8]]
  faces = lid + meshes.lidless_cube()
  made = checked_triangles(Polyhedron.new(cube.vertices + [vec3(0.25, 0.25, 1.0)], faces))
  expect made.faces.size == 14
  for triangle in made.faces[..2] {
    expect area_of(made, triangle) == vec3(0.0, 0.0, 0.125) and triangle.has(8) and triangle.has(4)
  }
}

test "vertices partway along the edges leave no triangle in a line" (seed: u32) {
  var rng = random.new(seed)
  solid = samples.with_split_edges(samples.any_solid(edit rng), 1 + rng.below(12), edit rng)
  expect flats_of(checked_triangles(solid)) == 0
}

test "rounding doesn't pass off a line for a triangle" (seed: u32) {
  var rng = random.new(seed)
  exact = samples.turned(samples.with_split_edges(samples.cube(), 3, edit rng), edit rng)
  made = checked_triangles(Polyhedron.new(meshes.rounded(exact.vertices, 6), exact.faces, 1e-6))
  expect made.faces.all(face => width_of(exact, face) > 0.001)
}

test "the fuel in a tank of triangles has no triangle in a line" (seed: u32) {
  var rng = random.new(seed)
  tank = samples.turned(samples.any_shape(edit rng), edit rng).triangulated()
  cut = cutting.cut(tank, samples.any_direction(edit rng), 0.01 + 0.98 * rng.float())
  expect flats_of(checked_triangles(cut.below else panic("it isn't empty"))) == 0
}

test "a face with no area is split, and the others keep clear of its line" {
  // The lid and a wall each have a corner partway along their edge, and a sliver joins the two.
  cube = samples.cube()
  odd: List<Face> = [[4, 9, 5, 8], [4, 8, 5, 7, 6], [0, 1, 5, 9, 4]]
  start = each(0..3)
  faces = odd[start..] + odd[..start] + meshes.lidless_cube().filter(face => face != [0, 1, 5, 4])
  vertices = cube.vertices + [vec3(0.5, 0.0, 1.0), vec3(each(0.25, 0.5), 0.0, 1.0)]
  expect flats_of(checked_triangles(Polyhedron.new(vertices, faces))) == 2
}

test "where a cut leaves two arms of a face joined along a line, only that line is flat" {
  cut = cutting.cut_at(samples.cube_with_strips([0.25]), Plane {
    normal: vec3(1.0, -1.0, 0.0),
    height: 0.25,
  })

  // The strip has four corners on that line.
  expect flats_of(checked_triangles(cut.below else panic("it isn't empty"))) == 2
}

test "narrow faces that aren't convex, and their pieces, are covered within the precision" (
  seed: u32,
) {
  _ = check_strips(seed)
}

test "a face that a grazing cut has crossed over itself still gets its triangles" {
  piece = check_strips(2670333843)[3]
  expect Polyhedron.new(piece.vertices, piece.faces, piece.precision) fails :crossed_face(_)
}

// Returns the solid with strips, and the pieces that it went on with.
fn check_strips(seed: u32) -> List<Polyhedron> {
  var rng = random.new(seed)
  samples.cut_repeatedly(samples.any_strips(edit rng), 4, edit rng, (solid, draws) => {
    _ = checked_triangles(solid)
    direction = samples.awkward_direction(solid, edit draws)
    cutting.cut(solid, direction, samples.awkward_fraction(edit draws))
  })
}

test "a warped face that's convex keeps the very volume that it was measured with" (seed: u32) {
  var rng = random.new(seed)
  exact = samples.turned(samples.any_shape(edit rng), edit rng)
  solid = Polyhedron.new(meshes.rounded(exact.vertices, 3), exact.faces, precision: 0.001)
  expect checked_triangles(solid).volume == solid.volume
}

test "a plate that's thinner than its warp keeps its volume, if its triangles hold none" {
  // The notch of the arrowhead is sunk, so its triangles hold exactly nothing, or less than that.
  (cube, thickness) = (samples.cube(), 1.0 / 8192.0)
  vertices = (cube.vertices + [vec3(0.25, 0.25, each(-2.0, -3.0))]).map(
    vertex => vertex * vec3(1.0, 1.0, thickness)
  )
  faces = meshes.lidless_cube() + [[5, 8, 6, 4], [5, 7, 8], [7, 6, 8]]
  plate = Polyhedron.new(vertices, faces, precision: 0.001)
  made = checked_triangles(plate)
  expect model.volume(made) <= 0.0 and made.volume == plate.volume
  expect checked_triangles(made).volume == plate.volume

  fraction = each(0.0, 0.3, 1.0)
  cut = cutting.cut(made, each(vec3(0.0, 0.0, 1.0), vec3(1.0, 0.5, 0.0)), fraction)
  expect ((cut.below?.volume else 0.0) / made.volume).is_near(fraction, made.tolerance())
}

test "a sliver from a grazing cut gets its triangles, though they hold nothing" {
  expect model.volume(check_strips(1065379897)[2].triangulated()) <= 0.0
}

test "a face stays closed where it needs a diagonal that another face has drawn" {
  expect has_rival_faces(check_strips(59850)[2])
}

// Says whether splitting the faces in order would give a diagonal to one, when another needs it.
fn has_rival_faces(solid: Polyhedron) -> Bool {
  blur = Blur.new(solid.precision, Extent.of(solid.vertices))
  in_order = split_some(solid.vertices, solid.faces, blur, List.filled(solid.faces.size, true))
  in_order.faces != solid.triangulated().faces
}

test "a face whose area is lost in the blur is tried from both sides" {
  sliver = check_strips(8165)[2]
  expect sliver.vertices.size == 20 and sliver.volume.is_near(3.95e-13, 1e-15)
}

fn any_winding_lid(edit rng: Rng) -> Polyhedron {
  path = if rng.chance(0.5) {
    samples.any_combs(1 + rng.below(60), edit rng)
  } else {
    samples.spirals(1 + rng.below(5), 4 + 2 * rng.below(5))
  }

  samples.cube_with_seam(path)
}

test "combs and spirals of any size are covered, with no triangle in a line" (seed: u32) {
  var rng = random.new(seed)
  upright = samples.with_split_edges(any_winding_lid(edit rng), rng.below(20), edit rng)
  solid = if rng.chance(0.5) { samples.turned(upright, edit rng) } else { upright }

  // A precision that the coordinates don't need changes nothing.
  precision = if rng.chance(0.5) { 0.0 } else { samples.power_of_ten(edit rng, -4, 0) }
  made = checked_triangles(Polyhedron.new(solid.vertices, solid.faces, precision))
  expect flats_of(made) == 0
  expect Polyhedron.new(made.vertices, made.faces) succeeds
}

test "a large comb that's cut through its teeth has only the flat triangles that it must" {
  var rng = random.new(1)
  solid = samples.cube_with_seam(samples.any_combs(50, edit rng))
  level = Plane { normal: vec3(0.0, 1.0, 0.0), height: each(0.3, 0.5, 0.7) }
  cut = cutting.cut_at(solid, level)
  piece = each(cut.below, cut.above) else panic("neither is empty")
  fewest = piece.faces.sum(face => model.fewest_faults(face, part => {
    if is_backward(piece, part, area_of(piece, face), 1e-14) {
      1000
    } else {
      Int(width_of(piece, part) < 1e-14)
    }
  }))

  expect flats_of(checked_triangles(piece)) == fewest
}

test "a large face that's narrower than its blur is covered" (seed: u32) {
  _ = check_zigzag(40, seed)
}

test "two corners that are shaken apart may be twice the blur apart" {
  expect check_zigzag(40, 64).volume.to_fixed(10) == "1.0000012687"
}

test "such a face is covered even if it's too large to weigh" {
  expect check_zigzag(400, 1).volume.to_fixed(10) == "0.9999993206"
}

// Returns the solid that it checked, whose volume tells one seed's from another's.
fn check_zigzag(bends: Size, seed: u32) -> Polyhedron {
  var rng = random.new(seed)

  // One face is a zigzag, whose two sides cross each other once they're shaken.
  zigzag = List.filled_by(bends, i => (F64(i + 1) / F64(bends + 1), 0.25 + 0.5 * F64(i % 2)))
  seamed = samples.cube_with_seam(zigzag)
  (near, far) = (List.filled_by(bends, i => 8 + i), List.filled_by(bends, i => 8 + bends + i))
  lid: List<Face> = [seamed.faces[0], [4] + near + [7] + far.reversed(), [7, 6, 4] + far]
  twins = seamed.vertices[8..].map(vertex => vertex + vec3(0.0, 1e-7, 0.0))
  shaken = samples.shaken(seamed.vertices + twins, 1e-6, edit rng)
  solid = Polyhedron.new(shaken, lid + meshes.lidless_cube(), precision: 1e-6)
  _ = checked_triangles(solid)
  solid
}

test "a spiral whose turns are as close as its blur is covered" {
  var rng = random.new(0)
  exact = samples.cube_with_seam(samples.spirals(15, 8))
  shaken = samples.shaken(exact.vertices, 0.012, edit rng)
  solid = Polyhedron.new(shaken, exact.faces, precision: 0.012)
  expect solid.volume.to_fixed(10) == "0.9998034037"
  _ = checked_triangles(solid)
}

test "a rounded tank's ends have no triangle in a line, except on an edge of no length" {
  (exact, faces) = meshes.round_tank(each(100, 700), [1.0, 1.0])
  tank = Polyhedron.new(meshes.rounded(exact, 2), faces, precision: 0.01)
  end = tank.faces[tank.faces.size - 1]
  repeats = sides_of(end).count(((from, to)) => tank.vertices[from] == tank.vertices[to])

  // Each is in both ends, and leaves a face of the wall with no area.
  expect flats_of(checked_triangles(tank)) == 4 * repeats
}

test "spirals are covered after several cuts through their corners" (seed: u32) {
  _ = check_spirals(seed)
}

test "a face gets the diagonal that it needs, though an earlier one could use it too" {
  expect has_rival_faces(check_spirals(1434524335)[1])
}

// Returns the pieces that it checked.
fn check_spirals(seed: u32) -> List<Polyhedron> {
  var rng = random.new(seed)
  whole = samples.cube_with_seam(samples.spirals(1 + rng.below(3), 4 + 2 * rng.below(3)))
  solids = samples.cut_repeatedly(whole, 3, edit rng, (solid, draws) => {
    corner = solid.vertices[draws.below(solid.vertices.size)]
    cutting.cut_at(solid, samples.plane_through(corner, samples.any_direction(edit draws)))
  })

  for piece in solids[1..] { _ = checked_triangles(piece) }
  solids[1..]
}

test "a diagonal that's already an edge isn't drawn again" {
  // No solid has a fin, but one along the floor is the plainest way to take that diagonal.
  (cube, (from, to)) = (samples.cube(), each((0, 3), (1, 2)))
  vertices = cube.vertices + [vec3(0.5, 0.5, 0.0)]
  made = split(vertices, cube.faces + [[from, to, 8], [to, from, 8]], 0.0)
  expect model.is_closed(vertices.size, made) and geometry.enclosed_volume(vertices, made) == 1.0
  expect made.all(face => face.size == 3) and model.is_tiling(cube.faces[0], made[..2])
}

test "a clipped surface gives triangles only, whichever sides its vertices were on" (seed: u32) {
  var rng = random.new(seed)
  solid = samples.with_split_edges(samples.any_shape(edit rng), rng.below(6), edit rng)
  var vertices = copy solid.vertices, faces = copy solid.faces
  for _ in 0..3 {
    piece = clip.clip(vertices, faces, vertices.map(_ => F64(min(rng.below(4) - 1, 1))))
    if piece.vertices.is_empty() { break }
    (vertices, faces) = (piece.vertices, piece.faces + piece.caps)
    made = split(vertices, faces, 0.0)
    expect made.all(face => face.size == 3) and model.is_closed(vertices.size, made)
    if rng.chance(0.3) { faces = made }
  }
}
