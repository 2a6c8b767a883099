// What a bus reports at a stop.

pub type Kind = arrival | departure

// `at` is in seconds since 1970, and `full` means too full to board.
pub data Event { bus: Text, stop: Text, kind: Kind, at: Int, full: Bool }
