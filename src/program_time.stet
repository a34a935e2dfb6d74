// Milliseconds since the relay started. The limit is over 250,000 years, and is also the largest
// whole number that a client can hold in a double.
pub type Time = Int where 0 <= it < 1 << 53
