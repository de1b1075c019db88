// The limits for the few routes whose work grows with the mail. The others keep main's.
import server/http

// Sorting or listing tens of thousands of items takes more than the usual 250 ms of CPU time. This
// leaves room for as much mail as a request has memory for, and still stops one that runs away.
const cpu = 10s

pub const long_list = http.Options { cpu }

// A departure or a report names every item aboard, and can't be sent in parts. main's 64 KiB would
// hold about 10,000 ids, and 2 MiB holds about 300,000.
pub const whole_cargo = http.Options { max_body: 2 << 20, cpu }
