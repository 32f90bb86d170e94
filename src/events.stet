// What an instance reports.
import ./units { Bytes, Millis, Sequence, Site }

pub type Action =
  | allocate(address: u64, bytes: Bytes, site: Site)
  | release(address: u64)
  | tick  // Nothing happened, but time passed.

pub data Event { sequence: Sequence, uptime: Millis, action: Action }
