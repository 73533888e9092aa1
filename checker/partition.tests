test "definitions that call each other share a group, which comes before its callers" {
  partition = Partition.of(4, [(0, 3), (3, 1), (1, 3)])
  expect partition.groups == [[1, 3], [0], [2]]
  expect partition.seats.map(seat => (seat.group, seat.position))
    == [(1, 0), (0, 0), (2, 0), (0, 1)]
}

test "a tie goes to the group whose first definition is earliest, whatever its others are" {
  expect Partition.of(4, [(3, 0), (0, 3), (2, 1), (1, 2)]).groups == [[0, 3], [1, 2]]
}
