fn chain_of_four() -> Chain {
  var chain = Chain.new()
  chain.join(7, :front)
  chain.join(4, :back)
  chain
}

test "a child joins at the end that's named" {
  chain = chain_of_four()
  expect chain.order == [7, 0, 1, 4]
  expect chain.child_from(:front) == 7 and chain.child_from(:back) == 4
  expect chain.child_from(:back, 1) == 1 and chain.grip_from(:back, 0) == 2
}

test "grips hold just under the limit" {
  var chain = chain_of_four()
  chain.bear([999, 999, 999])
  expect chain.is_whole()
}

test "the most strained grip breaks, and not the first that's over the limit" {
  var chain = chain_of_four()
  chain.bear([1000, 1300, 1200])
  expect chain.gap == 1 and chain.order == [7, 0, 1, 4]
}

test "of two grips that are equally strained, the one nearer the front breaks" {
  var chain = chain_of_four()
  chain.bear([5, 1000, 1000])
  expect chain.gap == 1
}

test "a mended chain has its old order and no strain" {
  var chain = chain_of_four()
  chain.bear([0, 0, 2000])
  chain.mend()
  expect chain.is_whole() and chain.order == [7, 0, 1, 4] and chain.strains == [0, 0, 0]
}
