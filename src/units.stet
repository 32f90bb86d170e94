// The names and numbers that instances send. Each range is checked once, where a line is read.

pub const ms_per_day = 86_400_000

// A time since an instance's process started, or a length of time, of up to a century.
pub type Millis = Int where 0 <= it <= 36_525 * ms_per_day

// The name of a service, an instance or a run.
pub type Name = Text where is_name(it)

fn is_name(text: Str) -> Bool {
  1 <= text.size <= 255
    and text.bytes.all(c => c is 'a'..='z' | 'A'..='Z' | '0'..='9' | '-' | '_' | '.' | ':' | '/')
}
