// Names and amounts. Each one's range is part of its type, so it's checked once, where it's read.

pub const max_bytes = 1_000_000_000_000_000

pub type ByteCount = Int where 1 <= it <= max_bytes

pub type ExtraBytes = Int where 0 <= it <= max_bytes  // what an extension adds to a lesson

pub type Speed = Int where 1 <= it <= 100_000_000_000  // in bytes a second

// What one byte costs, as a percentage of the price by day.
pub type Rate = Int where 0 <= it <= full_rate
pub const full_rate = 100

// The allowance is counted in units, and a byte costs as many of them as its Rate. So a charge is
// never rounded, however the traffic is cut into pieces.
pub type Units = Int where 0 <= it <= max_bytes * full_rate

// The name of a school, a remote party or a lesson.
pub type Name = Text where is_name(it)

fn is_name(text: Str) -> Bool {
  1 <= text.size <= 32 and text.bytes.all(c => c is 'a'..='z' | '0'..='9' | '-')
}
