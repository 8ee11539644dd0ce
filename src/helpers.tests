// What the tests of several modules share.

// A millimetre, in the nanometres that lengths are kept in.
pub const mm = 1_000_000

// Returns the lines of a job that's written on one, with a semicolon where each line ends.
pub fn job_lines(compact: Str) -> Text { compact.replace(";", "\n") }
