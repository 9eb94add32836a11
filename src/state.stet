// The stored data, and the rules that every change to it has to follow.
import time { Date }
import unicode
import server/saved_state { Tx }
import server/store
import ./access { Role }
import ./entries { Entry, Fact }
import ./policy { Tier }
import ./schedule
import ./standing { Standing }

// Staff choose each id, so that a chain of them can be read as it is.
pub type Id = Text
  where 1 <= it.size <= 40 and it.bytes.all(byte => byte is 'a'..='z' | '0'..='9' | '-'),
    "must be 1 to 40 lower-case letters, digits or hyphens"

pub type Name = Text
  where not unicode.trim(it).is_empty() and it.char_count() <= 200, "must be 1 to 200 characters"

pub data Service { name: Name, criticality: Tier }

// A service that was recorded twice would count twice.
pub data ServiceIndexes { name: store.Index<Text> }

pub ServiceIndexes is store.Indexes<Text, Service> {
  fn add_keys(edit self, _id: Text, service: Service) {
    @name.add_unique(unicode.name_key(service.name))
  }
}

// A firm may be a supplier, a subcontractor or both. That depends only on its links.
pub data Firm { name: Name }

// A firm that was recorded twice would hide how many services share it.
pub data FirmIndexes { name: store.Index<Text> }

pub FirmIndexes is store.Indexes<Text, Firm> {
  fn add_keys(edit self, _id: Text, firm: Firm) { @name.add_unique(unicode.name_key(firm.name)) }
}

// A link is all in its key, which is the id of a service or a firm, and then of the firm it uses.
pub data Link {}
pub data LinkIndexes { used: store.Index<Text> }

pub LinkIndexes is store.Indexes<(Text, Text), Link> {
  fn add_keys(edit self, key: (Text, Text), _link: Link) { @used.add(key.1) }
}

pub type Links = store.Table<(Text, Text), Link, store.InMemory, LinkIndexes>

pub data StandingIndexes { due_on: store.Index<Date> }

pub StandingIndexes is store.Indexes<Text, Standing> {
  fn add_keys(edit self, _id: Text, firm: Standing) {
    if firm.deadline() is some(deadline) { @due_on.add(deadline.due.on) }
  }
}

pub type State {
  pub services: store.Table<Text, Service, store.InMemory, ServiceIndexes> = store.Table(),
  pub firms: store.Table<Text, Firm, store.InMemory, FirmIndexes> = store.Table(),
  pub suppliers: Links = store.Table(),
  pub subcontractors: Links = store.Table(),

  // By firm, and then in the order that the entries were logged.
  pub log: store.Table<(Text, Text), Entry> = store.Table(),

  // By firm. Only schedule.stet writes these.
  pub standings: store.Table<Text, Standing, store.InMemory, StandingIndexes> = store.Table(),
}

pub State is store.Tables

pub const database = saved_state.Database<State>.new()

pub fn State.suppliers_of(self, service: Str) -> List<Text> {
  @suppliers.all().under(service).keys().map(key => key.1)
}

pub fn State.subcontractors_of(self, firm: Str) -> List<Text> {
  @subcontractors.all().under(firm).keys().map(key => key.1)
}

// Returns what's in the firm's log and hasn't been withdrawn, in the order that it was logged.
pub fn State.facts_about(self, firm: Str) -> List<Fact> {
  @log.all()
    .under(firm)
    .values()
    .filter_map(entry => if entry.withdrawn is none { entry.fact } else { none })
}

pub fn State.standing_of(self, firm: Str) -> Standing {
  @standings.get(firm) else panic("every firm has a standing")
}

pub fn State.is_linked(self, firm: Str) -> Bool {
  @suppliers.count_by(it => it.used, firm) > 0
    or @subcontractors.count_by(it => it.used, firm) > 0
    or @subcontractors.count_under(firm) > 0
}

// Whether the change since `before` has left no link with a missing end.
pub fn State.keeps_links_whole(self, before: State) -> Bool {
  @suppliers.all_changes(before.suppliers, ((service, firm), _, link) => {
    link is none or (@services.has(service) and @firms.has(firm))
  })
    and @subcontractors.all_changes(before.subcontractors, ((user, firm), _, link) => {
      link is none or (@firms.has(user) and @firms.has(firm))
    })
    and changed_keys(before.services, @services)
      .all(id => @services.has(id) or @suppliers.count_under(id) == 0)
    and changed_keys(before.firms, @firms).all(id => @firms.has(id) or not @is_linked(id))
}

// Returns the keys of the rows that a change has added, edited or removed.
pub fn changed_keys<K: store.SavedKey, V: Copy + Owned + Equal, By: store.Indexes<K, V>>(
  before: store.Table<K, V, store.InMemory, By>,
  after: store.Table<K, V, store.InMemory, By>,
) -> List<K> {
  var keys = List<K>()
  _ = after.all_changes(before, (key, _, _) => {
    keys.push(key)
    true
  })

  keys
}

pub fn is_unchanged<K: store.SavedKey, V: Copy + Owned + Equal, By: store.Indexes<K, V>>(
  before: store.Table<K, V, store.InMemory, By>,
  after: store.Table<K, V, store.InMemory, By>,
) -> Bool {
  after.all_changes(before, (_, _, _) => false)
}

pub State is saved_state.Stored {
  keeps_members = true

  fn add_to_change(before: State, edit after: State, edit tx: Tx) {
    schedule.update(before, edit after, edit tx)
  }

  // This runs after every change, whichever route made it. If a rule is broken, nothing is saved.
  fn rules(before: State, after: State, edit tx: Tx) {
    // A new table won't compile until it's listed here.
    State { services, firms, suppliers, subcontractors, log, standings } = after

    today = standing.day_of(tx.now)
    logged_firms = changed_keys(before.log, log).map(key => key.0)
    keeps_overdue = standings.all_changes(before.standings, (id, earlier, later) => {
      if logged_firms.has(id) { return true }
      owed = earlier?.deadline() else return true
      not owed.due.is_overdue(today)
        or (later?.deadline() is some(kept) and kept.due.on <= owed.due.on)
    })

    tx.guard_rule("an overdue review stays due until the firm's log changes", keeps_overdue)

    tx.guard_rule(
      "only risk officers write the log",
      tx.role == Role.risk_officer.number or logged_firms.is_empty(),
    )

    is_log_kept = log.all_changes(before.log, (_, earlier, later) => {
      entry = earlier else return true
      later is some(kept) and Entry { ..kept, withdrawn: none } == entry
    }) and changed_keys(before.firms, firms).all(id => firms.has(id) or log.count_under(id) == 0)

    tx.guard_rule("an entry can be withdrawn once, and never rewritten", is_log_kept)

    is_log_true = log.all_changes(before.log, ((firm, _), earlier, later) => {
      entry = later else return true
      if entry.withdrawn is some(withdrawal) {
        return earlier is not none and withdrawal.logged.staff_id == tx.user_id
      }

      firms.has(firm) and entry.logged.staff_id == tx.user_id and entry.fact.last_day() <= today
    })

    tx.guard_rule("an entry is signed, and is about a known firm's past", is_log_true)

    tx.guard_rule(
      "the quota of entries",
      logged_firms.all(id => log.count_under(id) <= 10_000),
      message: "The limit is 10,000 log entries for each firm.",
    )

    is_register_unchanged = is_unchanged(before.services, services)
      and is_unchanged(before.firms, firms)
      and is_unchanged(before.suppliers, suppliers)
      and is_unchanged(before.subcontractors, subcontractors)
    tx.guard_rule(
      "only procurement staff change the register",
      tx.role == Role.procurement.number or is_register_unchanged,
    )

    tx.guard_rule("a link joins things that are recorded", after.keeps_links_whole(before))

    tx.guard_rule(
      "the quota of links",
      suppliers.size() + subcontractors.size() <= 50_000,
      message: "The limit is 50,000 links.",
    )

    tx.guard_rule(
      "the quota of services",
      services.size() <= 2_000,
      message: "The limit is 2,000 services.",
    )

    tx.guard_rule(
      "the quota of firms",
      firms.size() <= 10_000,
      message: "The limit is 10,000 firms.",
    )
  }
}
