// The ranges of the numbers that an operator can set.
pub type Seconds = Int where 1 <= it <= 86_400
pub type Headcount = Int where 0 <= it <= 10_000_000

pub const max_samples = 1000
pub type SampleCount = Int where 1 <= it <= max_samples
