const rows: List<ReachRow> = [
  ReachRow { radius: 20_000, capacity: 8000 },
  ReachRow { radius: 30_000, capacity: 3000 },
  ReachRow { radius: 40_000, capacity: 5000 },
]

test "a load may weigh exactly the capacity" {
  expect first_overload(rows, 3000, 0, 40_000) is none
  expect first_overload(rows, 8000, 5000, 20_000) is none
  expect first_overload(rows, 8001, 5000, 20_000) == 5000
}

test "a millimetre past a row, the next row applies" {
  expect first_overload(rows, 8000, 5000, 20_001) == 20_001
}

test "a weak stretch between two strong ends is found" {
  expect first_overload(rows, 4000, 10_000, 35_000) == 20_001
  expect first_overload(rows, 4000, 30_001, 35_000) is none
}

test "nothing is allowed past the end of the table" {
  expect first_overload(rows, 0, 35_000, 45_000) == 40_001
  expect first_overload([], 0, 0, 0) == 0
}
