// Exposes the firms that use the firm of a major incident.
part proofs/spreading

import server/saved_state { Tx }
import ./changes { changed_keys }
import ./exposure { Exposure }
import ./fallout { is_founded, is_near, is_recent, is_spreading }
import ./logbook { major_at }
import ./paths { are_shortest, is_within, Paths }
import ./register { joins, leads }
import ./standing { Day }
import ./state { Links, State }

// A new link exposes firms for this many days after the day that an incident was logged.
const spreading_days = 30

// This bounds what one change writes, and how long other writers wait for it.
const most_at_once = 20_000
pub data TooManyExposures {}

// Adds the exposures that a change calls for. It never edits or removes one.
pub fn update(before: State, edit after: State, today: Day, edit tx: Tx) {
  claim identical(after, State { ..old after, exposures: after.exposures })
  claim after.exposures.has_same_origin((old after).exposures)
  claim tx.now == old tx.now and identical(tx.broken_rule, old tx.broken_rule)
  claim if succeeds and has_same_origin(old after, before) {
    fallout.exposes_no_others(before, after, today)
      and fallout.exposes_every_user(before, after, today)
  }

  claim if identical((old after).log, before.log)
      and identical((old after).subcontractors, before.subcontractors) {
    identical(after, old after)
  }

  spec is_edit = has_same_origin(after, before)
  most = before.exposures.size() + most_at_once
  entries = changed_keys(before.log, after.log)
  for (source, id) in entries {
    invariant if is_edit { fallout.exposes_no_others(before, after, today) }

    if not before.log.has((source, id))
        and after.log.get((source, id))?.major_incident() is not none {
      follow_incident(edit after, source, id, today, most, edit tx)
    }
  }

  links = changed_keys(before.subcontractors, after.subcontractors)
  for (user, used) in links {
    invariant if is_edit { fallout.exposes_no_others(before, after, today) }
    invariant every key: (Text, Text) {
      if entries.has(key) and before.log.row(key) is none { has_exposed_users(after, key.0, key.1) }
    }

    invariant every key: (Text, Text) {
      if links.has(key) and not _rest.has(key) { has_followed_link(after, key.0, key.1, today) }
    }

    if after.subcontractors.has((user, used)) {
      follow_link(edit after, user, used, today, most, edit tx)
    }
  }
}

fn follow_incident(edit state: State, source: Text, id: Text, today: Day, most: Int, edit tx: Tx) {
  claim only_exposes(old state, state, today)
  claim tx.now == old tx.now and identical(tx.broken_rule, old tx.broken_rule)
  claim is_new_only_for(old state, state, source, id)
  claim if succeeds { has_exposed_users(state, source, id) }

  users = paths.from(state.subcontractors, source, :up)
  expose(edit state, source, id, users, [], today, most, edit tx)
  prove every firm: Text, chain: List<Text> {
    if is_near(state, chain, firm, source) { is_within(users, firm, 20) }
  } by {
    a_chain_is_found_upward(state.subcontractors, users, chain, firm, source)
  }
}

// A firm that had a chain before this link is already exposed. So the others' chains all go through
// it, and the shortest is a shortest path to its user, and then one from the firm that's used.
fn follow_link(edit state: State, user: Text, used: Text, today: Day, most: Int, edit tx: Tx) {
  proved require joins(state.subcontractors, user, used)
  claim only_exposes(old state, state, today)
  claim tx.now == old tx.now and identical(tx.broken_rule, old tx.broken_rule)
  claim is_new_only_if_recent(old state, state, today)
  claim if succeeds { has_followed_link(state, user, used, today) }

  recent = recent_incidents(state, today)
  if recent.is_empty() { return }

  below = paths.from(state.subcontractors, used, :down)
  proof the_rest_of_a_chain_is_found(state.subcontractors, below, used)
  if not recent.any(key => below.has(key.0)) { return }

  users = paths.from(state.subcontractors, user, :up)
  proof the_start_of_a_chain_is_found(state.subcontractors, users, user)
  for at, (source, id) in recent {
    invariant every done in 0..at {
      if below.get(recent[done].0) is some(rest) {
        has_exposed(state, recent[done].0, recent[done].1, users, rest.size)
      }
    }

    if below.get(source) is some(rest) {
      proof paths_join(state.subcontractors, users, user, rest, source)
      expose(edit state, source, id, users, rest, today, most, edit tx)
    }
  }
}

// Returns the log's keys of the incidents that a new link can expose a firm to.
fn recent_incidents(state: State, today: Day) -> List<(Text, Text)> {
  claim every key: (Text, Text) { result.has(key) == is_recent(state, key.0, key.1, today) }

  first_day = today.day_number() - spreading_days
  state.log.all_by(it => it.spreading).from(first_day).keys()
}

// Exposes each of `users` that's near enough, and isn't exposed yet. Their paths lead up from one
// firm, and `rest` has the firms after that one, down to the incident's. It fails if that would
// leave more than `most` exposures in all.
fn expose(
  edit state: State,
  source: Text,
  id: Text,
  users: Paths,
  rest: [Text],
  today: Day,
  most: Int,
  edit tx: Tx,
) {
  proved require lead_to(state.subcontractors, users, rest, source)
  claim only_exposes(old state, state, today)
  claim tx.now == old tx.now and identical(tx.broken_rule, old tx.broken_rule)
  claim is_new_only_for(old state, state, source, id)
  claim if succeeds { has_exposed(state, source, id, users, rest.size) }

  entry = state.log.get((source, id)) else panic("the incident was just found")
  incident = entry.major_incident() else panic("the incident was just found")

  // If the clock was set back, a review from before the logging still mustn't close these unasked.
  exposed_on = max(today, standing.day_of(entry.logged.at))
  began = tx.new_id()
  for firm, path in users {
    invariant every done: Text {
      if done != source and is_within(users, done, 20 - rest.size) and not _rest.has(done) {
        state.exposures.row((done, id)) is not none
      }
    }

    if firm == source or path.size + rest.size > paths.longest { continue }
    if state.exposures.has((firm, id)) { continue }
    if state.exposures.size() >= most { fail TooManyExposures {} }
    state.exposures.insert((firm, id), Exposure {
      source,
      incident_date: incident.date,
      chain: path.reversed() + rest,
      exposed_on,
      began,
    })
  }
}
