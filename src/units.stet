// The names and numbers that instances send. Each range is checked once, where a line is read.

pub const ms_per_day = 86_400_000

// A time since an instance's process started, or a length of time, of up to a century.
pub type Millis = Int where 0 <= it <= 36_525 * ms_per_day

// When a process started, in milliseconds since 1970, by its own machine's clock.
pub type StartTime = Int where it >= 0

pub const shortest_period = 60_000

// The length of the periods that survivors are sorted into.
pub type Period = Millis where it >= shortest_period

// An event's number. Each run counts its events from 1.
pub type Sequence = Int where 1 <= it <= 1 << 62

// The memory that one sampled object stands for, which is its size times its sampling weight.
pub type Bytes = Int where 0 <= it <= 1 << 40

// A sum of `Bytes`, with at most one for each of a run's events.
pub type TotalBytes = i128 where 0 <= it <= 1 << 102

pub const max_site_size = 1_024

// A place in the code. Reports print it, so it can't hold anything that would control a terminal.
pub type Site = Text where is_site(it)

// The name of a service, an instance or a run.
pub type Name = Text where is_name(it)

fn is_name(text: Str) -> Bool {
  1 <= text.size <= 255
    and text.bytes.all(c => c is 'a'..='z' | 'A'..='Z' | '0'..='9' | '-' | '_' | '.' | ':' | '/')
}

fn is_site(text: Str) -> Bool {
  1 <= text.size <= max_site_size and text.chars.all(c => not c.is_unsafe_to_print())
}
