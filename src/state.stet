// The stored data. The services, the firms and their links are called the register.
import time { Date }
import server/saved_state { Tx }
import server/store
import ./consistency { has_no_stray_log, is_in_step }
import ./entries { Entry }
import ./exposure { Exposure, FollowUp }
import ./fallout
import ./logbook
import ./policy { ContractMonths, Tier }
import ./rules
import ./schedule
import ./standing { Day, History, OpenExposure, Standing }
import ./texts { Name, name_key }

pub data Service { name: Name, criticality: Tier }

// A service that was recorded twice would count twice. This index and the next can't be unique,
// since an earlier release may have saved names that now clash. rules.stet refuses new clashes.
pub data ServiceIndexes { name: store.Index<Text> }

pub ServiceIndexes is store.Indexes<Text, Service> {
  fn add_keys(edit self, _id: Text, service: Service) { @name.add(name_key(service.name)) }
}

// A firm may be a supplier, a subcontractor or both. That depends only on its links.
pub data Firm { name: Name, contract_months: ContractMonths? = none }

// A firm that was recorded twice would hide how many services share it.
pub data FirmIndexes { name: store.Index<Text> }

pub FirmIndexes is store.Indexes<Text, Firm> {
  fn add_keys(edit self, _id: Text, firm: Firm) { @name.add(name_key(firm.name)) }
}

// A link is all in its key, which is the id of a service or a firm, and then of the firm it uses.
pub data Link {}
pub data LinkIndexes { used: store.Index<Text> }

pub LinkIndexes is store.Indexes<(Text, Text), Link> {
  fn add_keys(edit self, key: (Text, Text), _link: Link) { @used.add(key.1) }
}

pub type Links = store.Table<(Text, Text), Link, store.InMemory, LinkIndexes>

// `major` has the id of each major incident, even a withdrawn one. `spreading` has the number of
// the day that each was logged, until it's withdrawn.
pub data LogIndexes { major: store.Index<Text>, spreading: store.Index<Int> }

pub LogIndexes is store.Indexes<(Text, Text), Entry> {
  fn add_keys(edit self, key: (Text, Text), entry: Entry) {
    if entry.fact is :incident(incident) and incident.severity is :major { @major.add(key.1) }
    if entry.major_incident() is not none {
      @spreading.add(time.date(entry.logged.at).day_number())
    }
  }
}

pub type LogTable = store.Table<(Text, Text), Entry, store.InMemory, LogIndexes>

// Each firm's open exposures, by the incident's date.
pub data FollowUpIndexes { open: store.Index<(Text, Date)> }

pub FollowUpIndexes is store.Indexes<(Text, Text), FollowUp> {
  fn add_keys(edit self, key: (Text, Text), follow_up: FollowUp) {
    if follow_up.closed_by is none { @open.add((key.1, follow_up.incident_date)) }
  }
}

pub type FollowUps = store.Table<(Text, Text), FollowUp, store.InMemory, FollowUpIndexes>

pub data StandingIndexes { due_on: store.Index<Date> }

pub StandingIndexes is store.Indexes<Text, Standing> {
  fn add_keys(edit self, _id: Text, firm: Standing) {
    if firm.deadline() is some(deadline) { @due_on.add(deadline.due.on) }
  }
}

pub type State {
  pub services: store.Table<Text, Service, store.InMemory, ServiceIndexes> = store.Table(),
  pub firms: store.Table<Text, Firm, store.InMemory, FirmIndexes> = store.Table(),
  pub suppliers: Links = store.Table(),
  pub subcontractors: Links = store.Table(),

  // By firm, and then in the order that the entries were logged.
  pub log: LogTable = store.Table(),

  // By firm, and then by the incident's id. Only spreading.stet adds one, and it's kept for good.
  pub exposures: store.Table<(Text, Text), Exposure> = store.Table(),

  // By the incident's id, and then by firm. Only follow_ups.stet writes these, and there's one for
  // each exposure until its incident is withdrawn. They're kept apart from the chains, since one
  // entry can change thousands of them.
  pub follow_ups: FollowUps = store.Table(),

  // By firm. Only schedule.stet writes these two. The counts are kept apart from the chains, since
  // one new service can change every count, and a change saves the whole of each row that it edits.
  pub service_counts: store.Table<Text, Size> = store.Table(),
  pub standings: store.Table<Text, Standing, store.InMemory, StandingIndexes> = store.Table(),

  // How many starts have found those two out of date. A change that adds to this traces them anew.
  pub repairs: saved_state.Count = 0,
}

pub State is store.Tables

pub const database = saved_state.Database<State>.new()

pub fn State.suppliers_of(self, service: Str) -> List<Text> {
  @suppliers.all().under(service).keys().map(key => key.1)
}

pub fn State.subcontractors_of(self, firm: Str) -> List<Text> {
  @subcontractors.all().under(firm).keys().map(key => key.1)
}

// Returns what's in the firm's log and hasn't been withdrawn, in the order that it was logged.
pub fn State.entries_about(self, firm: Str) -> List<(Text, Entry)> {
  claim logbook.lists(@log, firm, result)

  rows = @log.all().under(firm).to_list()
  prove every i in 0..rows.size {
    every j in 0..i { rows[j].0.1 < rows[i].0.1 }
  }

  prove every (key, entry) in rows { key.0 == firm and @log.row(key) == entry }
  prove every id: Text {
    if @log.row((firm, id)) is some(entry) {
      any row in rows { row.0.1 == id and row.1 == entry }
    }
  }

  var kept = List<(Text, Entry)>()
  for at, ((_, id), entry) in rows {
    invariant every i in 0..kept.size {
      every left in at..rows.size { kept[i].0 < rows[left].0.1 }
    }

    invariant every done in 0..at {
      rows[done].1.withdrawn is not none or any row in kept { row.0 == rows[done].0.1 }
    }

    if entry.withdrawn is not none { continue }
    kept.push((id, entry))
  }

  kept
}

pub fn State.has_entry_after(self, firm: Str, id: Str) -> Bool {
  claim every other: Text { result or other <= id or @log.row((firm, other)) is none }

  not @log.all().under(firm).after((firm, id)).keys().is_empty()
}

pub fn State.history_of(self, firm: Str, recorded_on: Day) -> History {
  claim result.recorded_on == recorded_on and logbook.sums_up(@log, firm, result)

  kept = @entries_about(firm)
  history = entries.history_of(recorded_on, kept)
  proof logbook.facts_sum_up(@log, firm, kept, history)
  history
}

// Returns the open exposure whose incident is earliest, or in a tie the one that was logged first.
pub fn State.first_open_exposure(self, firm: Str) -> OpenExposure? {
  claim fallout.is_first_open(@follow_ups, firm, result)

  rows = @follow_ups.all_by(it => it.open).under(firm).limit(1).to_list()
  prove every (key, follow_up) in rows {
    key.1 == firm and @follow_ups.row(key) == follow_up and follow_up.closed_by is none
  }

  prove every id: Text {
    if @follow_ups.row((id, firm)) is some(other) and other.closed_by is none { rows.size > 0 }
  }

  prove every id: Text {
    if @follow_ups.row((id, firm)) is some(other) and other.closed_by is none {
      rows.size > 0 and rows[0].1.incident_date <= other.incident_date
    }
  }

  ((incident, _), follow_up) = try rows.first()
  OpenExposure { date: follow_up.incident_date, incident }
}

pub fn State.standing_of(self, firm: Str) -> Standing {
  @standings.get(firm) else panic("every firm has a standing")
}

pub fn State.exposure_of(self, firm: Str, incident: Str) -> Exposure {
  @exposures.get((firm, incident)) else panic("an exposure is never removed")
}

// Returns how many services rely on the firm.
pub fn State.service_count(self, firm: Str) -> Size {
  @service_counts.get(firm) else panic("every firm has a count")
}

pub fn State.is_linked(self, firm: Str) -> Bool {
  claim every user: Text {
    result or (@suppliers.row((user, firm)) is none and @subcontractors.row((user, firm)) is none)
  }

  @suppliers.count_by(it => it.used, firm) > 0
    or @subcontractors.count_by(it => it.used, firm) > 0
    or @subcontractors.count_under(firm) > 0
}

pub State is saved_state.Stored {
  keeps_members = true

  fn add_to_change(before: State, edit after: State, edit tx: Tx) {
    proved require schedule.is_edit_of(after, before)

    schedule.update(before, edit after, edit tx)
  }

  // This runs after every change, whichever route made it. If a rule is broken, nothing is saved.
  fn rules(before: State, after: State, edit tx: Tx) {
    // A new table won't compile until it's listed here. Give it a rule.
    State {
      services: _,
      firms: _,
      suppliers: _,
      subcontractors: _,
      log: _,
      exposures: _,
      follow_ups: _,
      service_counts: _,
      standings: _,
      repairs: _,
    } = after

    // These never run. They're proved of every route, and so hold from a new server onward.
    if not tx.skips_proof {
      proved require if has_no_stray_log(before) { has_no_stray_log(after) }
      proved require consistency.removes_no_deadline(before, after)
      proved require consistency.removes_no_firm_relied_on(before, after)
      proved require consistency.logs_no_legacy_review(before, after)
      proved require logbook.only_grows(before.log, after.log)
      proved require fallout.removes_no_exposed_firm(before, after)
      proved require if tx.broken_rule is none {
        today = standing.day_of(tx.now)
        fallout.exposes_no_others(before, after, today)
          and fallout.exposes_every_user(before, after, today)
      }

      proved require if tx.broken_rule is none and is_in_step(before) and has_no_stray_log(before) {
        today = standing.day_of(tx.now)
        is_in_step(after)
          and consistency.keeps_the_past(before, after, today)
          and consistency.confines_intervals(before, after)
          and consistency.keeps_firms_relied_on(before, after)
          and consistency.keeps_unseen_incidents(before, after)
          and if fallout.is_tracked(before) {
            fallout.is_tracked(after) and consistency.keeps_overdue_reviews(before, after, today)
          }
      }
    }

    rules.guard_register(before, after, edit tx)
    rules.guard_names(before, after, edit tx)
    rules.guard_log(before, after, edit tx)
    rules.guard_exposures(before, after, edit tx)
    rules.guard_overdue_reviews(before, after, edit tx)
    rules.guard_quotas(before, after, edit tx)
  }
}
