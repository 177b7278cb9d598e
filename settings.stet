// The package's number types, and the choices that a caller can make.

// An amount of whatever is being shared, such as bytes, blocks or seconds of work.
pub type Units = Int where it >= 0
pub type Positive = Int where it >= 1

pub data Settings {
  // How many of the latest rounds with a peer its return is averaged over. A partner that gives
  // nothing for this many is dropped.
  memory_rounds: Positive = 8,
}
