import ./read_noise { ReadNoise }

// The mean of a pool that has no read noise.
fn common(rises: [F64]) -> F64? {
  Average.mean.of(rises.map(rise => Sample.new(rise, F64.nan(), F64.nan())))
}

test "the common rise is the mean, and isn't rounded to whole counts" {
  expect common([3.0, 4.0, 3.0, 3.0, 3.0, 3.0, 3.0, 4.0]) == 3.25
  expect common([7.0]) == 7.0
  expect common([]) is none
}

test "a hit is left out of the common rise, whatever its size" {
  hit = each(40.0, 60_000.0, -500.0)
  expect common([1.0, 5.0, hit, 2.0, 4.0]) == 3.0
}

test "a rise that's just at the limit is kept, however the drift that came off it rounds" {
  drift = F64(each(1..40)) / 7.0
  pool = [-3.0, 0.0, 1.0, 2.0, 8.0].map(rise => rise - drift)
  expect ((common(pool) else F64.nan()) + drift).is_near(1.6, 1e-9)
}

test "two halves of a border that disagree both count" {
  expect common([-100.0, -101.0, -99.0, -100.0, 200.0, 201.0, 199.0, 200.0]) == 50.0
}

// The mean of seven usual pixels that don't rise, and one more.
fn with_one(rise: F64, read_noise: F64) -> F64 {
  pool = List.filled(7, Sample.new(0.0, 10.0, 10.0)) + [Sample.new(rise, read_noise, 10.0)]
  Average.mean.of(pool) else panic("the pool isn't empty")
}

test "a rise is only an outlier if its pixel's read noise can't account for it" {
  for given in [F32(10), 0.0] {
    read_noise = ReadNoise { own: [given], usual: 10.0 }.of(0, 0, 0)
    expect with_one(56.0, read_noise) == 7.0
    expect with_one(58.0, read_noise) == 0.0
  }

  expect with_one(58.0, 20.0) == 2.0
}

test "a pixel whose read noise is a placeholder can't take over its pool" {
  expect with_one(3000.0, 9999.0).abs() < 0.001
  expect with_one(2.0, 0.001) == 0.25
}
