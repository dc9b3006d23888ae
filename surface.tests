import random { Rng }
import ./geometry { Extent }
import ./model
import ./samples { area_of }

// Its cells have unequal sides, and fractions that follow no pattern.
fn any_grid(edit rng: Rng) -> Grid {
  counts = [1 + rng.below(4), 1 + rng.below(4), 1 + rng.below(4)]
  fractions = List.filled_by(counts[0] * counts[1] * counts[2], _ => {
    if rng.chance(0.5) { F64(rng.below(2)) } else { samples.awkward_fraction(edit rng) }
  })

  scale = samples.power_of_ten(edit rng, -30, 30)
  spacing = vec3(0.1 + rng.float(), 0.1 + rng.float(), 0.1 + rng.float()) * scale
  Grid.new(counts, fractions, spacing, samples.any_direction(edit rng) * (10.0 * scale))
}

test "a still surface is a level facet in each cell of one layer" {
  cells = Grid.new(
    [2, 1, 3],
    [1.0, 1.0, 0.25, 0.25, 0.0, 0.0],
    spacing: vec3(1.0, 2.0, 4.0),
    origin: vec3(0.0, 0.0, 10.0),
  )
  facets = reconstruct(cells)
  expect facets.map(facet => facet.cell) == [[0, 0, 1], [1, 0, 1]]
  expect facets[1] == Facet {
    cell: [1, 0, 1],
    index: 3,
    plane: Plane { normal: vec3(0.0, 0.0, 1.0), height: 15.0 },
    corners: [
      vec3(2.0, 0.0, 15.0),
      vec3(2.0, 2.0, 15.0),
      vec3(1.0, 2.0, 15.0),
      vec3(1.0, 0.0, 15.0),
    ],
    is_unclear: false,
  }
}

test "empty and full cells get no facet, even side by side" {
  expect reconstruct(Grid.new([4, 1, 1], [0.0, 1.0, -0.0, 1.0])).is_empty()
  expect reconstruct(Grid.new([0, 0, 0], [])).is_empty()
}

test "the least and the greatest mixed fractions still get a facet" {
  fraction = each(5e-324, F64(1).nextafter(0.0))
  facets = reconstruct(Grid.new([2, 2, 1], [1.0, fraction, fraction, 0.0]))
  expect facets.map(facet => facet.index) == [1, 2]
}

test "a lone droplet is flagged, and gets a level facet that holds its volume" {
  facets =
    reconstruct(Grid.new([3, 3, 3], List.filled_by(27, i => if i == 13 { 0.25 } else { 0.0 })))
  expect facets.size == 1 and facets[0].is_unclear
  expect facets[0].plane == Plane { normal: vec3(0.0, 0.0, 1.0), height: 1.25 }
}

test "each mixed cell gets one facet, which cuts off its fraction" (seed: u32) {
  var rng = random.new(seed)
  cells = any_grid(edit rng)
  facets = reconstruct(cells)
  expect facets.size == cells.fractions.count(fraction => fraction != 0.0 and fraction != 1.0)
  for facet in facets {
    [x, y, z] = facet.cell
    expect facet.index == x + cells.counts[0] * (y + cells.counts[1] * z)
    box = samples.cell_box(facet.cell, cells.spacing, cells.origin)
    expect model.fraction_below(box, facet.plane)
      .is_near(cells.fractions[facet.index], box.tolerance())

    // The corners are on the plane and in the cell, and run the right way.
    slack = 1e-14 * Extent.of(box.vertices).reach
    for corner in facet.corners {
      expect corner.dot(facet.plane.normal).is_near(facet.plane.height, slack)
      expect (corner.max(box.vertices[0]).min(box.vertices[7]) - corner).length() <= slack
    }

    if 1e-6 < cells.fractions[facet.index] < 1.0 - 1e-6 {
      expect area_of(facet.corners).dot(facet.plane.normal) > 0.0
    }
  }
}
