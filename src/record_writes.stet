// What every write to the records needs. Those are the patches, links and tags.
import server/db { Tx }
import server/http
import ./database
import ./planner

// A write may try any number of waiting tags, or wait for its turn behind one that does, and that
// mustn't make it fail.
pub const limits = http.Options { cpu: 3s, memory: 1 << 30, time_limit }
pub const time_limit = 20m

// A write calls this before it reads any of the records.
pub fn begin(edit tx: Tx) {
  database.lock_records(edit tx)
  planner.steer_write(edit tx, :cached_lookups)
}
