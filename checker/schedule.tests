test "nodes that lead nowhere keep their order" {
  expect places(0, [], proof_only([])) == []
  expect places(3, [], proof_only([0, 0, 0])) == [0, 1, 2]
}

test "a node waits for all that it leads to, but not for itself" {
  expect places(3, [(0, 1), (0, 0), (0, 2), (0, 1)], proof_only([1, 0, 0])) == [2, 0, 1]
}

test "a node goes as soon as it can, ahead of higher ones that could go before" {
  expect places(4, [(0, 1)], proof_only([1, 0, 0, 0])) == [1, 0, 2, 3]
}

test "a node isn't brought forward because a lower one waits for it" {
  expect places(3, [(0, 2)], proof_only([1, 0, 0])) == [2, 0, 1]
}
