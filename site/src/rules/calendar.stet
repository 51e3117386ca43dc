// The sisters part in 1959, and write once in each of the next forty years.
pub const parting_year = 1959
pub const letter_count = 40
pub const last_year = parting_year + letter_count

pub type Year = Int where parting_year <= it <= last_year
pub type WritingYear = Year where it > parting_year

// The other claims lean on these constants, so they're held to README.md's numbers here.
claim parting_year == 1959 and letter_count == 40 and last_year == 1999
