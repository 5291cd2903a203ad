const usual = Tolerance { samples: 96, degrees: 5, percent: 20 }
const widest = Tolerance { samples: 1_000_000, degrees: 180, percent: 100 }
const row = Row { source: 0, delay: 1000, direction: 2, energy: 0.5 }

expect Tolerance.read("96,5,20") == usual
expect Tolerance.read("1000000,180,100") == widest

test "a tolerance is read back from its text" (tolerance: Tolerance) {
  expect Tolerance.read("{tolerance}") == tolerance
}

test "anything but three whole numbers within their limits is refused" {
  expect Tolerance.read(each("", "1", "1,2", "1,2,", ",1,2", "1,2,3,", "1,2,3,4")) is none
  expect Tolerance.read(each("1, 2,3", "1.0,2,3", "1,2,3%", "a,b,c")) is none
  expect Tolerance.read(each("-1,0,0", "0,-1,0", "0,0,-1", "1000001,0,0", "0,181,0", "0,0,101"))
    is none
}

fn is_close(other: Row) -> Bool {
  expect usual.allows(row, other) == usual.allows(other, row)
  usual.allows(row, other)
}

test "delays may differ by the samples, and no more" {
  expect [903, 904, 1096, 1097].filter(delay => is_close(Row { ..row, delay })) == [904, 1096]
}

test "directions are compared the short way round" {
  degrees = each(0..360)
  expect is_close(Row { ..row, direction: degrees }) == (degrees <= 7 or degrees >= 357)
}

test "energies may differ by the percent of the larger" {
  expect is_close(Row { ..row, energy: each(0.4, 0.625) })
  expect not is_close(Row { ..row, energy: each(0.399999, 0.625001) })
}

test "no tolerance confuses two sources, or here with a direction" {
  here = Row { ..row, direction: none }
  expect usual.allows(here, here)
  expect not widest.allows(here, row) and not widest.allows(row, here)
  expect not widest.allows(row, Row { ..row, source: 1 })
  expect widest.allows(row, Row { source: 0, delay: 1_001_000, direction: 182, energy: 0.000001 })
}
