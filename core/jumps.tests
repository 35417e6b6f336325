// Returns the positions that are blank after the cut, with a read noise of 10, a gain of 1 and a
// threshold of 4. The other lanes have no jump, and have to be left alone.
fn blanks_after_cut(ramp: [F64]) -> List<Int> { blanks_across(ramp, List.filled(ramp.size, 1.0)) }

// The same for rises that have these lengths.
fn blanks_across(ramp: [F64], lengths: [F64]) -> List<Int> {
  var gaps = Gaps { frames: ramp.size, lengths: List.filled(ramp.size, [1.0; lanes]) }
  for at, length in lengths { gaps.lengths[at][5] = length }
  gaps.has_any = lengths.any(length => length != 1.0)

  noise = Noise { read_variance: [100.0; lanes], counts_per_electron: [1.0; lanes] }
  var rises = List.filled(ramp.size, [1000.0; lanes])
  for at, rise in ramp { rises[at][5] = rise }
  has_jump = cut(edit rises, gaps, noise, 4.0)

  var blanks = List<Int>()
  for at, rise in rises {
    if rise[5].is_nan() { blanks.push(at) } else { expect rise[5] == ramp[at] }
    expect rise[4] == 1000.0
  }

  expect has_jump[5] == (blanks.size > ramp.count(rise => rise.is_nan())) and not has_jump[4]
  blanks
}

test "noise isn't a jump" {
  expect blanks_after_cut([10.0, -20.0, 35.0, 0.0]) == []
  expect blanks_after_cut([10_000.0, 10_300.0, 9_800.0, 9_900.0]) == []
}

test "a jump is found wherever it is, and whichever way it goes" {
  var ramp = [500.0, 510.0, 490.0, 505.0, 495.0]
  at = each(0..5)
  ramp[at] += each(300.0, -300.0, 50_000.0)
  expect blanks_after_cut(ramp) == [at]
}

test "the limit is the threshold times the noise of a rise" {
  // With no light, that's 4 * sqrt(200), or 56.6. The rise is 3/4 of its size from the mean.
  expect blanks_after_cut([0.0, 0.0, 75.0, 0.0]) == []
  expect blanks_after_cut([0.0, 0.0, 76.0, 0.0]) == [2]
}

test "a large jump doesn't hide smaller ones" {
  expect blanks_after_cut([5.0, 30_000.0, 0.0, 150.0, 10.0, 900.0, -5.0]) == [1, 3, 5]
}

test "equal jumps are all found" { expect blanks_after_cut([0.0, 500.0, 0.0, 500.0]) == [1, 3] }

test "of two rises that disagree, the one that's nearer to zero is kept" {
  expect blanks_after_cut([10.0, 900.0]) == [1]
  expect blanks_after_cut([-900.0, 10.0]) == [0]
}

test "one wild reading costs the rises on both sides of it" {
  expect blanks_after_cut([910.0, -890.0, 10.0]) == [0, 1]
}

test "a lone rise has nothing to be compared with" {
  expect blanks_after_cut([blank, 9000.0, blank]) == [0, 2]
  expect blanks_after_cut([blank]) == [0]
  expect blanks_after_cut([]) == []
}

test "however wild a ramp is, one of its rises is kept" (first: i16, rest: List<i16>) {
  ramp = ([first] + rest).map(rise => F64(rise))
  expect blanks_after_cut(ramp).size < ramp.size
}

test "the light of a gap isn't a jump" {
  expect blanks_across([5000.0, 20_100.0, 4950.0], [1.0, 4.0, 1.0]) == []
}

test "a rise across a gap has the photon noise of its length" {
  // The limit is 4 * sqrt(200 * (1 + 8 / 36) + 10,000 * 3 / 2), or 494, for half of the excess.
  lengths = [1.0, 3.0, 1.0, 1.0]
  expect blanks_across([10_000.0, 30_987.0, 10_000.0, 10_000.0], lengths) == []
  expect blanks_across([10_000.0, 30_988.0, 10_000.0, 10_000.0], lengths) == [1]
}

type Few = List<u8> where it.size <= 30

test "a hit is blamed on its own rise, whatever the lengths" (drawn: [u8; 3], rest: Few) {
  lengths = (drawn.map(byte => byte) + rest).map(byte => F64(1 + max(Int(byte) - 150, 0)))
  for at in 0..lengths.size {
    var ramp = lengths.map(length => 7.0 * length)
    ramp[at] += 50_000.0
    expect blanks_across(ramp, lengths) == [at]
  }
}

test "of two rises that disagree, the one that's nearer to zero per frame is kept" {
  expect blanks_across([500.0, each(500.0, 700.0)], [1.0, 7.0]) == [0]
  expect blanks_across([-100.0, 1400.0], [1.0, 7.0]) == [1]
}

test "a jump doesn't take with it a rise of the same counts and another length" {
  expect blanks_across([900.0, 900.0, 900.0, 900.0], [1.0, 1.0, 5.0, 1.0]) == [2]
  expect blanks_across([100.0, 900.0, 900.0, 100.0], [1.0, 1.0, 9.0, 1.0]) == [1]
}

test "however wild a ramp with gaps is, one of its rises is kept" (
  first: (i16, u8),
  rest: List<(i16, u8)>,
) {
  drawn = [first] + rest
  lengths = drawn.map(((_, byte)) => F64(1 + byte % 4))
  expect blanks_across(drawn.map(((rise, _)) => F64(rise)), lengths).size < drawn.size
}
