// What an instance reports.
import ./units { Bytes, Millis, Sequence, Site }

pub type Action =
  | allocate(address: u64, bytes: Bytes, site: Site)
  | alive(address: u64, bytes: Bytes, site: Site, born: Millis)  // It was allocated at `born`.
  | release(address: u64)
  | move(from: u64, to: u64)
  | tick  // Nothing happened, but time passed.
  | begin_recount
  | end_recount

pub data Event { sequence: Sequence, uptime: Millis, action: Action }

pub fn Event.bounds_recount(self) -> Bool { @action is :begin_recount | :end_recount }

// The address that the event fills or empties. A move also empties the one that it comes from.
pub spec fn Event.address(self) -> u64? {
  match @action {
    :allocate(address, _, _) | :alive(address, _, _, _) | :release(address) => address
    :move(_, to) => to
    :tick | :begin_recount | :end_recount => none
  }
}

pub spec fn Event.source(self) -> u64? {
  if @action is :move(from, _) { from } else { none }
}

pub spec fn Event.names(self, address: u64) -> Bool {
  @address() == address or @source() == address
}

// Whether the event at `at` is no repeat, and is the last in `batch` to name its addresses.
pub spec fn is_last_word(batch: [Event], at: Int, last_sequence: Int) -> Bool {
  batch.get(at) is some(event)
    and event.sequence > last_sequence
    and (every earlier in 0..at { batch[earlier].sequence < event.sequence })
    and (every later in at + 1..batch.size {
      batch[later].address() != event.address()
        and not (event.address() is some(address) and batch[later].names(address))
        and not (event.source() is some(from) and batch[later].names(from))
    })
}

// Whether `batch` has an event with each number from `first` to `last`.
pub spec fn has_all(batch: [Event], first: Int, last: Int) -> Bool {
  every number in first..last + 1 { batch.any(event => event.sequence == number) }
}
