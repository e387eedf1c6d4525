// Times are in milliseconds. They have limits so that no sum of them can overflow.

// This is nearly 9,000 years, and a browser's clock starts when the page is opened.
const longest_visit = 1 << 48

// When a frame or a press happened.
pub type Stamp = Int where -longest_visit <= it <= longest_visit

// A time that the game has set, such as the start of a bar, which is a little after some stamp.
pub type Planned = Int where -2 * longest_visit <= it <= 2 * longest_visit

// Any time that's worked out from those, or the gap between two.
pub type Time = Int where -4 * longest_visit <= it <= 4 * longest_visit

pub type StepLength = Int where 1 <= it <= 60_000
