// How hard the searches try. The same tuning gives the same answer, on any number of cores.

pub type Effort = Int where 1 <= it <= 1_000_000, "must be from 1 to 1000000"

pub const default_effort = 10

pub data Tuning { effort: Effort = default_effort, seed: Int = 1 }

// A value that falls from `first` to `last` by equal ratios, as `round` goes from 0 to `rounds`.
pub fn cooled(first: F64, last: F64, round: Int, rounds: Int) -> F64 {
  first * (last / first).pow(F64(round) / F64(rounds))
}
