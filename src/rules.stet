// The rules that every change has to follow, whichever route made it.
import server/saved_state { Tx }
import ./access { Role }
import ./changes { changed_keys, is_unchanged }
import ./entries { Entry }
import ./standing { Due }
import ./state { State }
import ./texts { name_key }

pub fn guard_register(before: State, after: State, edit tx: Tx) {
  is_same = is_unchanged(before.services, after.services)
    and is_unchanged(before.firms, after.firms)
    and is_unchanged(before.suppliers, after.suppliers)
    and is_unchanged(before.subcontractors, after.subcontractors)
  tx.guard_rule(
    "only procurement staff change the register",
    is_same or tx.role == Role.procurement.number,
  )
  guard_links(before, after, edit tx)
}

pub fn guard_links(before: State, after: State, edit tx: Tx) {
  tx.guard_rule("a link joins things that are recorded", keeps_links_whole(before, after))
}

// Whether a change has left no link with a missing end.
fn keeps_links_whole(before: State, after: State) -> Bool {
  after.suppliers.all_changes(before.suppliers, ((service, firm), _, link) => {
    link is none or (after.services.has(service) and after.firms.has(firm))
  })
    and after.subcontractors.all_changes(before.subcontractors, ((user, firm), _, link) => {
      link is none or (after.firms.has(user) and after.firms.has(firm))
    })
    and changed_keys(before.services, after.services)
      .all(id => after.services.has(id) or after.suppliers.count_under(id) == 0)
    and changed_keys(before.firms, after.firms)
      .all(id => after.firms.has(id) or not after.is_linked(id))
}

pub fn guard_names(before: State, after: State, edit tx: Tx) {
  are_free = after.services.all_changes(before.services, (_, earlier, later) => {
    name = later?.name else return true
    earlier?.name == name or after.services.count_by(it => it.name, name_key(name)) == 1
  })
    and after.firms.all_changes(before.firms, (_, earlier, later) => {
      name = later?.name else return true
      earlier?.name == name or after.firms.count_by(it => it.name, name_key(name)) == 1
    })

  tx.guard_rule("no firm or service is given another's name", are_free)
}

pub fn guard_log(before: State, after: State, edit tx: Tx) {
  is_same = is_unchanged(before.log, after.log)
  tx.guard_rule("only risk officers write the log", is_same or tx.role == Role.risk_officer.number)

  is_kept = after.log.all_changes(before.log, (_, earlier, later) => {
    entry = earlier else return true
    later is some(kept) and Entry { ..kept, withdrawn: none } == entry
  })

  tx.guard_rule("an entry can be withdrawn once, and never rewritten", is_kept)

  has_firms = changed_keys(before.firms, after.firms)
    .all(id => after.firms.has(id) or after.log.count_under(id) == 0)
  tx.guard_rule("a firm that has a log is kept", has_firms)

  is_true = after.log.all_changes(before.log, ((firm, _), earlier, later) => {
    entry = later else return true
    if entry.withdrawn is some(withdrawal) {
      return earlier is not none and withdrawal.logged.staff_id == tx.user_id
    }

    after.firms.has(firm)
      and entry.logged.staff_id == tx.user_id
      and entry.fact.last_day() <= standing.day_of(tx.now)
  })

  tx.guard_rule("an entry is signed, and is about a known firm's past", is_true)
}

pub fn guard_exposures(before: State, after: State, edit tx: Tx) {
  are_kept = after.exposures.all_old_rows(before.exposures, _ => false)
  tx.guard_rule("an exposure is never rewritten or removed", are_kept)

  has_firms = changed_keys(before.firms, after.firms)
    .all(id => after.firms.has(id) or after.exposures.count_under(id) == 0)
  tx.guard_rule("a firm that was exposed is kept", has_firms)
}

pub fn guard_overdue_reviews(before: State, after: State, edit tx: Tx) {
  today = standing.day_of(tx.now)
  stays_due = after.standings.all_changes(before.standings, (id, earlier, later) => {
    owed = earlier?.deadline() else return true
    if not owed.due.is_overdue(today) { return true }
    if later?.deadline() is some(kept) and kept.due.on <= owed.due.on { return true }
    not after.log.all_changes(before.log, ((firm, entry_id), _, changed) => {
      entry = changed else return true
      is_cause_withdrawn = owed.due.exposed_to == entry_id and entry.withdrawn is not none
      not (is_cause_withdrawn or (firm == id and can_postpone(entry, owed.due)))
    })
  })

  tx.guard_rule("only answering or withdrawing its cause moves an overdue review", stays_due)
}

// Whether this entry, which has just been logged or withdrawn, is a reason to put off that review.
fn can_postpone(entry: Entry, due: Due) -> Bool {
  is_new = entry.withdrawn is none
  match (entry.fact, due.trigger) {
    (:review(_), :first_review) => is_new
    (:review(review), :periodic_review) if is_new => review.date > due.counted_from
    (:review(review), :periodic_review) => review.date == due.counted_from
    (:review(review), :incident | :subcontractor_incident) =>
      is_new and review.date >= due.counted_from
    (:assessment(found), _) => is_new and found.incident == due.exposed_to
    (:incident(incident), :incident) => not is_new and incident.date == due.counted_from
    (:incident(_), :first_review | :periodic_review | :subcontractor_incident)
      | (:audit_report(_), _) => false
  }
}

// Returns the firms whose logs a change has touched.
pub fn firms_logged(before: State, after: State) -> Set<Text> {
  claim every firm: Text, id: Text {
    if after.log.has_same_origin(before.log) and not result.has(firm) {
      before.log.row((firm, id)) == after.log.row((firm, id))
    }
  }

  Set.of(changed_keys(before.log, after.log).map(key => key.0))
}

// These keep the tracing of the whole register short enough for one change. A request can break
// them, so each has a message for its 409.
pub fn guard_quotas(before: State, after: State, edit tx: Tx) {
  (services, firms) = (after.services.size(), after.firms.size())
  links = after.suppliers.size() + after.subcontractors.size()
  logs_fit = firms_logged(before, after).all(id => after.log.count_under(id) <= 10_000)
  tx.guard_rule("service quota", services <= 1_000, message: "The limit is 1,000 services.")
  tx.guard_rule("firm quota", firms <= 10_000, message: "The limit is 10,000 firms.")
  tx.guard_rule("link quota", links <= 50_000, message: "The limit is 50,000 links.")
  tx.guard_rule("log quota", logs_fit, message: "The limit is 10,000 entries for a firm.")
}
