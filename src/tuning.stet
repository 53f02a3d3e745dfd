// The numbers that the player can tune. Pressures are in pascals.

// A pressure that's nearer to zero than this isn't a breath, so no threshold may be lower.
pub const rest_band = 50
pub const max_threshold = 30_000

pub type Threshold = Int where rest_band <= it <= max_threshold

// The most pressure that the player finds comfortable, in each direction.
pub data Limit { sip: Threshold, puff: Threshold }

pub fn parse_threshold(word: Str) -> Threshold? { Threshold.of(try word.parse_digits(10)) }

expect parse_threshold("50") == 50 and parse_threshold("30000") == 30_000
expect parse_threshold(each("49", "30001", "-60", "", "1e3")) is none
