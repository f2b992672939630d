import ./sparse/sparse

test "an id that doesn't exist is refused" {
  expect sparse.market_of([[0], [1]], [[0]]) fails :unknown_opening(1, 1)
  expect sparse.market_of([[0]], [[0], [1]]) fails :unknown_applicant(1, 1)
  expect sparse.market_of([[0xffff_ffff]], [[]]) fails :unknown_opening(0, 0xffff_ffff)
  expect sparse.market_of([[]], [[0xffff_ffff]]) fails :unknown_applicant(0, 0xffff_ffff)
}

test "a repeat is refused, even if the other side didn't list its owner" {
  expect sparse.market_of([[1, 0, 1]], [[0], [0]]) fails :repeated_opening(0, 1)
  expect sparse.market_of([[1, 0, 1]], [[], []]) fails :repeated_opening(0, 1)
  expect sparse.market_of([[0], [0]], [[1, 0, 1]]) fails :repeated_applicant(0, 1)
  expect sparse.market_of([[], []], [[1, 0, 1]]) fails :repeated_applicant(0, 1)
}

test "the size limit counts both rankings and their entries" {
  expect fits<u8>([[1], [2]], 2)
  expect not fits<u8>([[1, 2], [3]], 2)
  expect not fits<u8>([[], [], []], 2)
}

test "an error says whose ranking is wrong" {
  expect "{RankingError.unknown_opening(1, 2)}"
    == "applicant 1 ranks opening 2, which doesn't exist"
  expect "{RankingError.repeated_opening(1, 2)}" == "applicant 1 ranks opening 2 twice"
  expect "{RankingError.unknown_applicant(1, 2)}"
    == "opening 1 ranks applicant 2, who doesn't exist"
  expect "{RankingError.repeated_applicant(1, 2)}" == "opening 1 ranks applicant 2 twice"
}
