// Time is counted in ticks of a quarter of a minute.

pub const minute = 4

pub fn minutes_rounded_down(ticks: Int) -> Int { ticks / minute }

pub fn minutes_rounded_up(ticks: Int) -> Int { ticks.ceil_div(minute) }

// Claims give their times in seconds, with numbers that they take from the rules. They don't use
// `minute` or the code's other constants, so that a slip in one of those breaks a claim.
pub spec fn seconds_in(ticks: Int) -> Int { 15 * ticks }
