test "a dancer gives up a part to take the one that only they know" {
  expect fill<Int>([[1, 2], [2, 3], [1]]) == :filled([2, 3, 1])
}

test "each part gets its first choice when nobody clashes" {
  expect fill<Int>([[2, 1], [3, 1], [1, 2]]) == :filled([2, 3, 1])
}

test "a bottleneck names only the parts that compete" {
  expect fill<Int>([[7], [1, 2], [7]]) == :stuck(Bottleneck { parts: [0, 2], dancers: [7] })
}

test "a part that nobody can take is a bottleneck by itself" {
  expect fill<Int>([[1], []]) == :stuck(Bottleneck { parts: [1], dancers: [] })
}

test "a unison line that's one dancer short is refused without trying every order" {
  everyone = List.filled_by(39, dancer => Int(dancer))
  expect fill(List.filled(40, everyone)) is :stuck(_)
}
