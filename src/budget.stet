// Shares the user's effort among the searches. Work is counted and never timed, so that a request
// always gives the same recipe. A change to any number here changes some recipes.

// How hard to search. The time grows in proportion, and effort 100 takes about a second.
pub type Effort = Int where 0 <= it <= 1_000_000

// A unit of work is trying one of a table's members at one position in the exponent.
const work_per_effort = 5_000_000

// Each search gets this many trials, even with no effort.
const free_trials = 4

// A trial has some work to do however small it is, so these are added to the true sizes.
const overhead_bits = 64
const overhead_members = 8

// A split takes some work for each bit. Euclid's algorithm is quadratic, so that work grows by a
// unit for every so many bits in the exponent.
const split_work_per_bit = 16
const bits_per_extra_split_work = 256

// Tuning gains the most from more trials, so it gets this many times the work of each other search.
const tuning_to_runs_ratio = 20
const tuning_to_fractions_ratio = 10

// How many trials each search may make.
pub data Trials { runs: Size, fractions: Size, tuning: Size }

// `table_members` is the size of a table that suits the exponent.
pub fn trials_for(effort: Effort, exponent_bits: Size, table_members: Size) -> Trials {
  positions = exponent_bits + overhead_bits
  table_work = positions * (table_members + overhead_members)
  split_work = positions * (split_work_per_bit + exponent_bits / bits_per_extra_split_work)
  Trials {
    runs: affordable(effort, tuning_to_runs_ratio * table_work),
    fractions: affordable(effort, tuning_to_fractions_ratio * split_work),
    tuning: affordable(effort, table_work),
  }
}

// Returns how many trials the effort pays for, if each is charged this much work.
fn affordable(effort: Effort, work_each: Int) -> Size {
  free_trials + effort * work_per_effort / work_each
}

expect trials_for(0, 256, 8) == Trials { runs: 4, fractions: 4, tuning: 4 }
expect trials_for(100, 256, 8) == Trials { runs: 4_886, fractions: 9_195, tuning: 97_660 }
