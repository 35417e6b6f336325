// Returns the positions that are blank after the cut, with a read noise of 10, a gain of 1 and a
// threshold of 4. The other lanes have no jump, and have to be left alone.
fn blanks_after_cut(ramp: [F64]) -> List<Int> {
  noise = Noise { read_variance: [100.0; lanes], counts_per_electron: [1.0; lanes] }
  var rises = List.filled(ramp.size, [1000.0; lanes])
  for at, rise in ramp { rises[at][5] = rise }
  has_jump = cut(edit rises, noise, 4.0)

  var blanks = List<Int>()
  for at, rise in rises {
    if rise[5].is_nan() { blanks.push(at) } else { expect rise[5] == ramp[at] }
    expect rise[4] == 1000.0
  }

  expect has_jump[5] == (blanks.size > ramp.count(rise => rise.is_nan())) and not has_jump[4]
  blanks
}

test "noise isn't a jump" {
  expect blanks_after_cut([10.0, -20.0, 35.0, 0.0]) == []
  expect blanks_after_cut([10_000.0, 10_300.0, 9_800.0, 9_900.0]) == []
}

test "a jump is found wherever it is, and whichever way it goes" {
  var ramp = [500.0, 510.0, 490.0, 505.0, 495.0]
  at = each(0..5)
  ramp[at] += each(300.0, -300.0, 50_000.0)
  expect blanks_after_cut(ramp) == [at]
}

test "the limit is the threshold times the noise of a rise" {
  // With no light, that's 4 * sqrt(200), or 56.6. The rise is 3/4 of its size from the mean.
  expect blanks_after_cut([0.0, 0.0, 75.0, 0.0]) == []
  expect blanks_after_cut([0.0, 0.0, 76.0, 0.0]) == [2]
}

test "a large jump doesn't hide smaller ones" {
  expect blanks_after_cut([5.0, 30_000.0, 0.0, 150.0, 10.0, 900.0, -5.0]) == [1, 3, 5]
}

test "equal jumps are all found" { expect blanks_after_cut([0.0, 500.0, 0.0, 500.0]) == [1, 3] }

test "of two rises that disagree, the one that's nearer to zero is kept" {
  expect blanks_after_cut([10.0, 900.0]) == [1]
  expect blanks_after_cut([-900.0, 10.0]) == [0]
}

test "one wild reading costs the rises on both sides of it" {
  expect blanks_after_cut([910.0, -890.0, 10.0]) == [0, 1]
}

test "a lone rise has nothing to be compared with" {
  expect blanks_after_cut([blank, 9000.0, blank]) == [0, 2]
  expect blanks_after_cut([blank]) == [0]
  expect blanks_after_cut([]) == []
}

test "however wild a ramp is, one of its rises is kept" (first: i16, rest: List<i16>) {
  ramp = ([first] + rest).map(rise => F64(rise))
  expect blanks_after_cut(ramp).size < ramp.size
}
