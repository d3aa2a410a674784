// The limits on times and options, and the words for each. A `where` can only take its message as a
// literal, so the types here are where an option's refusal is worded.
import cli
import ./overflow
import ./settings { Count }

// A run takes longer the more time it simulates, even if nothing happens.
pub const max_time = 24h * 30
pub const max_time_in_words = "30 days (30d)"

pub type Length = Duration where it >= 0s, "can't be negative"
pub type Wait = Length where it <= max_time, "the limit is 30 days (30d)"
pub type Delay = Length where it <= 1h, "the limit is one hour (1h)"
pub type Readers = Count where it <= 1000, "the limit is 1,000"

// Those of main's options that have one of these limits.
data Limited { readers: Readers?, delay: Delay?, lag: Wait?, patience: Wait? }

Limited is cli.Cli

// cli can't try a `where` on a value that's too large to hold, so its refusal leaves the limit out.
// This returns the refusal for a value that's past the limit too, but that cli can hold. It's none
// unless `value` is such a huge one, and the option has a limit.
pub fn refusal_of_huge(option: Str, value: Str) -> cli.Error? {
  stand_in = if overflow.is_huge_int(value) {
    "{Int.max_value()}"
  } else if overflow.is_huge_duration(value) {
    "{max_time * 2}"
  } else {
    return none
  }

  _ = cli.parse<Limited>("follow", ["{option}={stand_in}"]) catch refusal {
    if refusal.reason is :invalid { return refusal }
  }

  none
}
