test "a column has a level only if it falls steadily from full to empty nearby" {
  column_of = each(
    ([1.0, 1.0, 0.75, 0.5, 0.125, 0.0, 0.5, 1.0, 1.0], Column.level(Level { height: 0.375 })),
    ([1.0, 0.5, 0.0, 0.0, 0.0, 0.0, 0.0, 0.0, 0.0], Column.level(Level { height: -1.5 })),
    ([1.0, 1.0, 1.0, 0.5, 0.75, 0.0, 0.0, 0.0, 0.0], Column.no_level),
    ([1.0, 1.0, 1.0, 0.5, 0.4, 0.3, 0.2, 0.1, 0.0], Column.no_level),
    ([0.9, 0.8, 0.7, 0.5, 0.0, 0.0, 0.0, 0.0, 0.0], Column.off_grid),
  )

  cells = Grid.new([1, 1, 9], copy column_of.0)
  expect Columns { cells, kind: :sharp, vertical: 2, upward: 1 }.column_at([0, 0, 3]) == column_of.1
}

test "a film's columns aren't read away from a wall, though they may have levels there" {
  // The second column gets fuller again three cells up, which is too far for a film's to see.
  (first, second) =
    ([1.0, 1.0, 1.0, 0.75, 0.0, 0.0, 0.0, 0.0], [1.0, 1.0, 1.0, 1.0, 0.5, 0.25, 0.5, 0.0])
  cells = Grid.new([2, 1, 8], List.filled_by(16, i => [first, second][i % 2][i / 2]))
  film = Columns { cells, kind: :film, vertical: 2, upward: 1 }
  expect film.normal_at([0, 0, 3]) == vec3(-1.0, 0.0, 1.0)
  expect normal_at(cells, [0, 0, 3], downhill: vec3(0.0, 0.0, 1.0)) is none
}
