// Changes take turns by these locks, across all copies of the server. A turn lasts until its
// transaction ends, and turns are given in the order that they were asked for.
//
// Each statement sees what was committed before it, so a change takes its turn before it reads
// anything that could change. It needs none if it only relies on what never changes, and can't
// alter where a waiting item goes, as when it registers an item or takes one back.
//
// Postgres knows an advisory lock by one 64-bit number, which the whole database shares. Hashing
// the schema's name into that keeps an office in another schema from waiting for this one. The
// hash's seed picks the lock: 0 for the office's, and a household's id for that household's.
import server/db { Tx }
import ./access { HouseholdId }

// Nobody else has a turn meanwhile. So the waiting mail stays, and the orders, the sailings and the
// landings don't change.
pub fn take_alone(edit tx: Tx) {
  _ = tx.execute_and_count("select pg_advisory_xact_lock(hashtextextended(current_schema(), 0))")
}

// Any number of changes may share a turn. No boat is recorded meanwhile.
pub fn take_shared(edit tx: Tx) {
  _ = tx.execute_and_count(
    "select pg_advisory_xact_lock_shared(hashtextextended(current_schema(), 0))"
  )
}

// A shared turn, during which nobody else files an order for this household or its members.
//
// The household's lock has to differ from the office's, or two filers who shared that would each
// wait for the other to let go of it. It does, since ids start at 1.
pub fn take_for_household(edit tx: Tx, id: HouseholdId) {
  take_shared(edit tx)
  _ = tx.execute_and_count("select pg_advisory_xact_lock(hashtextextended(current_schema(), {id}))")
}
