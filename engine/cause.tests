test "a very long chain can be dropped" {
  cell = Cell { x: 0, y: 0, z: 0 }
  var cause = caused_by_player(cell, :removed)
  for _ in 0..2_000_000 { cause = caused_by(cause, Failure { cell, reason: :struck }) }
  expect cause.earlier is not none
}
