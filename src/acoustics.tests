const air = Timing { step: 1, speed: 343, rate: 48_000 }

test "a delay is rounded to the nearest sample" {
  expect air.delay(Offset { x: 0, y: 0 }) == 0
  expect air.delay(Offset { x: 0, y: -343 }) == 48_000
  expect air.delay(Offset { x: 3, y: 4 }) == 700                                    // 699.7
  expect air.delay(Offset { x: 2, y: 1 }) == 313                                    // 312.9
  expect air.delay(Offset { x: 3, y: 1 }) == 443                                    // 442.53
  expect air.delay(Offset { x: 10, y: 0 }) == 1399                                  // 1399.4
  expect Timing { step: 0.5, speed: 1, rate: 1 }.delay(Offset { x: 3, y: 4 }) == 3  // 2.5
}

test "the longest delay that the limits allow doesn't overflow" {
  slowest = Timing { step: 100, speed: 1, rate: 768_000 }
  expect slowest.delay(Offset { x: 20_000_000, y: -20_000_000 }) == 2_172_232_031_805_074
}

test "directions go clockwise from north" {
  offsets = [(0, 1), (1, 1), (1, 0), (3, -4), (0, -1), (-1, 0), (-1, 60), (-1, 200)]
  expect offsets.map(((x, y)) => direction(Offset { x, y }) else -1)
    == [0, 45, 90, 143, 180, 270, 359, 0]
  expect direction(Offset { x: 0, y: 0 }) is none
}

test "each bounce takes its share of what's left" {
  expect energy_after([]) == 1
  expect energy_after([0.1, 0.5]) == 0.45
  expect energy_after([0.1, 1]) == 0
  expect energy_after([0.99, 0.99, 0.99, 0.99, 0.99, 0.99, 0.99, 0.99]) == 0.000001
}
