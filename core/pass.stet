// The drift is measured in several passes, which differ in whether the border's hits are still in
// its pools, and so in how the pools can be averaged.

import ./pool { Average }

// `first_look` comes before any search for jumps, and `hits_cut` after one. `two_frames` takes the
// place of `hits_cut` where a pixel has just one rise, and so can't be searched.
//
// - `rows` averages a row's pool.
// - `lone_channel` averages the pool of a detector's only channel. The top rows are about half of
//   it, so if they drifted away from the bottom, a wary mean would leave them out.
// - `untangling` averages both kinds of pool while the rows' drift is told from the channels'.
//   Until the hits have been cut, only medians can do that.
pub table Pass | has_hits: Bool | rows: Average | lone_channel: Average | untangling: Average {
  first_look   | true           | :median       | :median               | :median
  hits_cut     | false          | :mean         | :mean                 | :mean
  two_frames   | true           | :wary_mean    | :mean                 | :median
}

pub fn Pass.after_search(frames: Int) -> Pass {
  if frames > 2 { :hits_cut } else { :two_frames }
}
