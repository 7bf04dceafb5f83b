const ab = Sector { first: 0, second: 1 }
const ac = Sector { first: 0, second: 2 }
const bc = Sector { first: 1, second: 2 }

test "a request that can't have one of its sectors takes none" {
  var air = Airspace.new()
  expect air.reserve(0, [ab])
  expect not air.reserve(1, [bc, ab])
  expect air.holders == Map.of_pairs([(ab, 0)])
}

test "a free sector is kept for the crane that asked first" {
  var air = Airspace.new()
  expect air.reserve(0, [ab])
  expect not air.reserve(1, [ab, bc])
  expect not air.reserve(2, [bc])

  air.release(0, [])
  expect not air.reserve(0, [ab])
  expect not air.reserve(2, [bc])
  expect air.reserve(1, [ab, bc])
  expect air.queue.map(request => request.crane) == [2, 0]
}

test "a queue doesn't hold up a crane that needs other air, or none" {
  var air = Airspace.new()
  expect air.reserve(0, [ac])
  expect not air.reserve(2, [ac])
  expect air.reserve(1, [ab, bc])
  expect air.reserve(3, [])
}

test "a crane frees only its own sectors, and keeps those that it needs" {
  var air = Airspace.new()
  expect air.reserve(0, [ab, ac])
  expect air.reserve(1, [bc])
  air.release(0, [ac])
  expect air.holders == Map.of_pairs([(ac, 0), (bc, 1)])
}
