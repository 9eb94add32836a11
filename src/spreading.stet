// Exposes the firms that use the firm of a major incident.
import time { Date }
import server/saved_state { Tx }
import ./exposure { Exposure }
import ./paths { Paths }
import ./standing { Day }
import ./state { changed_keys, State }

// A new link exposes firms for this many days after the day that an incident was logged.
const spreading_days = 30

// This bounds what one change writes, and how long other writers wait for it.
const most_at_once = 20_000
pub data TooManyExposures {}

// Adds the exposures that a change calls for. It never edits or removes one.
pub fn update(before: State, edit after: State, edit tx: Tx) {
  most = before.exposures.size() + most_at_once
  for (source, id) in changed_keys(before.log, after.log) {
    if after.log.get((source, id))?.major_incident() is none { continue }
    expose(edit after, source, id, paths.from(after.subcontractors, source, :up), [], most, edit tx)
  }

  for (user, used) in changed_keys(before.subcontractors, after.subcontractors) {
    if after.subcontractors.has((user, used)) { follow_link(edit after, user, used, most, edit tx) }
  }
}

// A firm that had a chain before this link is already exposed. So the others' chains all go through
// it, and the shortest is a shortest path to its user, and then one from the firm that's used.
fn follow_link(edit state: State, user: Text, used: Text, most: Int, edit tx: Tx) {
  today = standing.day_of(tx.now)
  recent = state.log.all_by(it => it.spreading).from(first_spreading_day(today)).keys()
  if recent.is_empty() { return }

  below = paths.from(state.subcontractors, used, :down)
  if not recent.any(key => below.has(key.0)) { return }

  users = paths.from(state.subcontractors, user, :up)
  for (source, id) in recent {
    if below.get(source) is some(rest) {
      expose(edit state, source, id, users, rest, most, edit tx)
    }
  }
}

// An incident that was logged before the day that this returns exposes no more firms.
fn first_spreading_day(today: Day) -> Date {
  today.plus_days(-spreading_days) else panic("the clock is thousands of years slow")
}

// Exposes each of `users` that's near enough, and isn't exposed yet. Their paths lead up from one
// firm, and `rest` has the firms after that one, down to the incident's. It fails if that would
// leave more than `most` exposures in all.
fn expose(
  edit state: State,
  source: Text,
  id: Text,
  users: Paths,
  rest: [Text],
  most: Int,
  edit tx: Tx,
) {
  entry = state.log.get((source, id)) else panic("the incident was just found")
  incident = entry.major_incident() else panic("the incident was just found")

  // If the clock was set back, a review from before the logging still mustn't close these unasked.
  exposed_on = standing.day_of(max(tx.now, entry.logged.at))
  began = tx.new_id()
  for firm, path in users {
    if firm == source or path.size + rest.size > paths.longest { continue }
    if state.exposures.has((firm, id)) { continue }
    if state.exposures.size() >= most { fail TooManyExposures {} }
    state.exposures.insert((firm, id), Exposure {
      source,
      incident_date: incident.date,
      chain: path.reversed() + rest,
      exposed_on,
      began,
    })
  }
}
