// These tests break each rule on purpose. The routes never do, so nothing else would notice if a
// rule were weakened or removed.
import ./entries
import ./exposure { Exposure }
import ./schedule
import ./state { Firm, Link, Service }

// Returns whether the rules let someone in `role` make this edit to a small bank's data, in which
// the first reviews of acme and cloud are overdue.
fn is_allowed(role: Role, make_edit: fn(edit State)) -> Bool {
  is_allowed_with_log([], role, make_edit)
}

// The same, with these entries in cloud's log. Each one's id is its position.
fn is_allowed_with_log(log: [Entry], role: Role, make_edit: fn(edit State)) -> Bool {
  var before = State {}
  empty = copy before
  before.services.insert("payments", Service { name: "Payments", criticality: :critical })
  for id in ["acme", "cloud", "spare", "former"] { before.firms.insert(id, Firm { name: id }) }
  before.suppliers.insert(("payments", "acme"), Link {})
  before.subcontractors.insert(("acme", "cloud"), Link {})
  before.log.insert(("former", "1"), review_by("ann", 0))
  for at, entry in log { before.log.insert(("cloud", "{at}"), entry) }
  var first_tx = saved_state.fake_tx("ann", Moment.epoch())
  schedule.update(empty, edit before, edit first_tx)

  var after = copy before, tx = saved_state.fake_tx("ann", Moment.epoch() + 30 * 24h, role.number)
  make_edit(edit after)
  saved_state.run_rules(before, after, edit tx)
  tx.broken_rule is none
}

test "only procurement staff change the register" {
  role = each(Role.all)
  expect is_allowed(role, state => state.firms.remove("spare")) == (role is :procurement)
  expect is_allowed(role, state => add_services(edit state, 1)) == (role is :procurement)
  expect is_allowed(role, state => state.suppliers.remove(("payments", "acme")))
    == (role is :procurement)
  expect is_allowed(role, state => state.subcontractors.remove(("acme", "cloud")))
    == (role is :procurement)
}

test "a link never leads to or from something that isn't recorded" {
  for key in [("payments", "ghost"), ("ghost", "acme")] {
    expect not is_allowed(:procurement, state => state.suppliers.insert(key, Link {}))
  }

  for key in [("acme", "ghost"), ("ghost", "acme")] {
    expect not is_allowed(:procurement, state => state.subcontractors.insert(key, Link {}))
  }

  expect not is_allowed(:procurement, state => state.services.remove("payments"))
  expect not is_allowed(:procurement, state => state.firms.remove("cloud"))
}

test "no firm or service is given another's name" {
  for id in ["new", "spare"] {
    expect not is_allowed(:procurement, state => state.firms.put(id, Firm { name: "Acme\u{200b}" }))
    expect is_allowed(:procurement, state => state.firms.put(id, Firm { name: "Payments" }))
  }

  twin = Service { name: "Pay\u{ad}ments", criticality: :low }
  expect not is_allowed(:procurement, state => state.services.insert("new", twin))
}

fn add_firms(edit state: State, count: Int) {
  for n in 0..count { state.firms.insert("f{n}", Firm { name: "F{n}" }) }
}

test "there are at most 10,000 firms" {
  expect is_allowed(:procurement, state => add_firms(edit state, 9_996))
  expect not is_allowed(:procurement, state => add_firms(edit state, 9_997))
}

fn add_services(edit state: State, count: Int) {
  for n in 0..count {
    state.services.insert("s{n}", Service { name: "S{n}", criticality: :low })
  }
}

test "there are at most 1,000 services" {
  expect is_allowed(:procurement, state => add_services(edit state, 999))
  expect not is_allowed(:procurement, state => add_services(edit state, 1_000))
}

fn add_links(edit state: State, count: Int) {
  add_firms(edit state, 500)
  for n in 0..count {
    state.subcontractors.insert(("f{n / 250}", "f{250 + n % 250}"), Link {})
  }
}

test "there are at most 50,000 links" {
  expect is_allowed(:procurement, state => add_links(edit state, 49_998))
  expect not is_allowed(:procurement, state => add_links(edit state, 49_999))
}

test "an overdue review stays due" {
  role = each(Role.all)
  expect not is_allowed(role, state => state.standings.remove("cloud"))
  expect not is_allowed(role, state => {
    _ = state.standings.update("cloud", firm => {
      firm.history.recorded_on = firm.history.recorded_on.with_day(2)
    })
  })
}

fn date_of(days_after_epoch: Int) -> standing.Day {
  standing.day_of(Moment.epoch() + days_after_epoch * 24h)
}

fn signed_by(staff_id: Str, take fact: entries.Fact) -> Entry {
  Entry { fact, logged: entries.Stamp { staff_id, name: staff_id, at: Moment.epoch() } }
}

fn review_by(staff_id: Str, days_after_epoch: Int) -> Entry {
  date = date_of(days_after_epoch)
  signed_by(staff_id, :review(entries.Review { date, summary: "Noted", is_legacy: false }))
}

fn review_on(day: Int) -> Entry { review_by("ann", day) }

// It's logged on the day that it happens.
fn incident_on(day: Int) -> Entry {
  var entry = signed_by("ann", :incident(entries.Incident { date: date_of(day), summary: "Noted" }))
  entry.logged.at = Moment.epoch() + day * 24h
  entry
}

fn report_on(day: Int) -> Entry {
  date = date_of(day)
  signed_by("ann", :audit_report(entries.Report { from: date, to: date, summary: "Noted" }))
}

// Returns whether a change that puts this entry in a log may also clear cloud's overdue review. The
// entry has to be allowed by itself, so that no other rule is the one that refuses it.
fn may_clear(log: [Entry], key: (Text, Text), entry: Entry) -> Bool {
  expect is_allowed_with_log(log, :risk_officer, state => state.log.put(key, entry))
  is_allowed_with_log(log, :risk_officer, state => {
    state.log.put(key, entry)
    state.standings.put("cloud", standing.Standing(date_of(0)))
  })
}

test "no audit report or incident clears an overdue review, and nor does another firm's review" {
  log = each<List<Entry>>([], [review_on(-300)], [review_on(-20), incident_on(-10)])
  expect may_clear(log, ("cloud", "new"), review_on(30))
  expect not may_clear(log, ("cloud", "new"), report_on(30))
  expect not may_clear(log, ("cloud", "new"), incident_on(30))
  expect not may_clear(log, ("cloud", "new"), assessment_of("1"))
  expect not may_clear(log, ("acme", "new"), review_on(30))
}

test "a review that's too old to count clears nothing" {
  key: (Text, Text) = ("cloud", "new")
  expect may_clear([], key, review_on(-1))
  expect may_clear([review_on(-300)], key, review_on(-299))
  expect not may_clear([review_on(-300)], key, review_on(-300))
  expect may_clear([review_on(-20), incident_on(-10)], key, review_on(-10))
  expect not may_clear([review_on(-20), incident_on(-10)], key, review_on(-11))
}

// Returns the positions of the entries whose withdrawal may clear cloud's overdue review.
fn cleared_by_withdrawing(log: [Entry]) -> List<Int> {
  List
    .filled_by(log.size, at => Int(at))
    .filter(at => may_clear(log, ("cloud", "{at}"), withdrawn_by("ann", log[at])))
}

test "a withdrawal clears an overdue review only if that entry made it due" {
  expect cleared_by_withdrawing([report_on(0), incident_on(0)]) == []
  expect cleared_by_withdrawing([review_on(-400), incident_on(-300), review_on(-300)]) == [2]
  expect cleared_by_withdrawing([review_on(-10), incident_on(-10), incident_on(-9), report_on(-10)])
    == [1]
}

// There are few days, so that entries often share one.
table Age  | day: Int {
  long_ago | -400
  overdue  | -300
  earlier  | -11
  lately   | -10
  today    | 30
}

type Logged = review(Age) | incident(Age) | late_incident(Age) | report(Age)
type ShortLog = List<Logged> where it.size <= 5

test "the rules let any entry be logged or withdrawn, whatever that does to a deadline" (
  logged: ShortLog,
) {
  log = logged.map(entry => match entry {
    :review(age) => review_on(age.day)
    :incident(age) => incident_on(age.day)
    :late_incident(age) => Entry { ..incident_on(30), fact: incident_on(age.day).fact }
    :report(age) => report_on(age.day)
  })

  for at, entry in log {
    expect is_accepted(log[..at], "{at}", entry)
    expect is_accepted(log, "{at}", withdrawn_by("ann", entry))
  }
}

// Puts the entry in cloud's log, and updates its standing as the server would.
fn is_accepted(log: [Entry], id: Str, entry: Entry) -> Bool {
  is_allowed_with_log(log, :risk_officer, state => {
    before = copy state
    state.log.put(("cloud", id), entry)
    var tx = saved_state.fake_tx("ann", Moment.epoch() + 30 * 24h)
    schedule.update(before, edit state, edit tx)
  })
}

test "only risk officers write the log" {
  role = each(Role.all)
  is_logged = is_allowed(role, state => state.log.insert(("cloud", "2"), review_by("ann", 30)))
  expect is_logged == (role is :risk_officer)
}

test "the log is never rewritten" {
  expect not is_allowed(:risk_officer, state => state.log.remove(("former", "1")))
  expect not is_allowed(:risk_officer, state => state.log.put(("former", "1"), review_by("ann", 1)))
  expect not is_allowed(:procurement, state => state.firms.remove("former"))
}

test "an entry is signed, and is about a known firm's past" {
  (firm, entry) = each(
    ("cloud", review_by("bo", 30)),
    ("cloud", review_by("ann", 31)),
    ("ghost", review_by("ann", 30)),
  )
  expect not is_allowed(:risk_officer, state => state.log.insert((firm, "2"), entry))
}

fn withdrawn_by(staff_id: Str, take entry: Entry) -> Entry {
  logged = entries.Stamp { staff_id, name: staff_id, at: Moment.epoch() }
  Entry { ..entry, withdrawn: entries.Withdrawal { reason: "Wrong firm", logged } }
}

test "a withdrawal is signed, and changes nothing else" {
  key: (Text, Text) = ("former", "1")
  expect is_allowed(
    :risk_officer,
    state => state.log.put(key, withdrawn_by("ann", review_by("ann", 0))),
  )
  expect not is_allowed(
    :risk_officer,
    state => state.log.put(key, withdrawn_by("bo", review_by("ann", 0))),
  )
  expect not is_allowed(
    :risk_officer,
    state => state.log.put(key, withdrawn_by("ann", review_by("ann", 1))),
  )
}

test "a withdrawal is never undone or rewritten" {
  log = [withdrawn_by("bo", report_on(0))]
  entry = each(report_on(0), withdrawn_by("ann", report_on(0)))
  expect not is_allowed_with_log(log, :risk_officer, state => state.log.put(("cloud", "0"), entry))
}

fn add_reviews(edit state: State, count: Int) {
  for n in 0..count { state.log.insert(("cloud", "{n}"), review_by("ann", 0)) }
}

test "a firm has at most 10,000 entries" {
  expect is_allowed(:risk_officer, state => add_reviews(edit state, 10_000))
  expect not is_allowed(:risk_officer, state => add_reviews(edit state, 10_001))
}

// Returns whether the rules let this edit be made where acme, which has no links now, was exposed.
fn is_allowed_once_exposed(make_edit: fn(edit State)) -> Bool {
  var before = State {}
  empty = copy before
  before.firms.insert("acme", Firm { name: "Acme" })
  before.exposures.insert(("acme", "1"), exposure_on(0))
  var tx = saved_state.fake_tx("ann", Moment.epoch(), Role.procurement.number)
  schedule.update(empty, edit before, edit tx)

  var after = copy before
  make_edit(edit after)
  saved_state.run_rules(before, after, edit tx)
  tx.broken_rule is none
}

fn exposure_on(day: Int) -> Exposure {
  date = date_of(day)
  chain: List<Text> = ["acme", "cloud"]
  Exposure { source: "cloud", incident_date: date, chain, exposed_on: date, began: "1" }
}

test "an exposure and its firm are kept for good" {
  expect is_allowed_once_exposed(state => state.exposures.put(("acme", "2"), exposure_on(1)))
  expect not is_allowed_once_exposed(state => state.exposures.put(("acme", "1"), exposure_on(1)))
  expect not is_allowed_once_exposed(state => state.exposures.remove(("acme", "1")))
  expect not is_allowed_once_exposed(state => state.firms.remove("acme"))
}

// Cloud has a major incident, which is entry 1, and that makes acme's review overdue on day 30.
// Returns whether a change that puts this entry in a log may also clear that review.
fn may_clear_exposure(key: (Text, Text), entry: Entry) -> Bool {
  log = [incident_on(-10), major_on(-10), major_on(-9)]
  expect is_allowed_with_log(log, :risk_officer, state => state.log.put(key, entry))
  is_allowed_with_log(log, :risk_officer, state => {
    expect state.standing_of("acme").deadline()?.due.exposed_to == "1"
    state.log.put(key, entry)
    state.standings.put("acme", standing.Standing(date_of(0)))
  })
}

fn major_on(day: Int) -> Entry {
  signed_by("ann", :incident(entries.Incident {
    date: date_of(day),
    summary: "Noted",
    severity: :major,
  }))
}

fn assessment_of(incident: Str) -> Entry {
  signed_by("ann", :assessment(entries.Assessment { date: date_of(0), summary: "No", incident }))
}

test "an overdue exposure is cleared only by its firm's own answer, or by withdrawing its incident" {
  key: (Text, Text) = ("acme", "new")
  expect may_clear_exposure(key, review_on(-10)) and not may_clear_exposure(key, review_on(-11))
  expect may_clear_exposure(key, assessment_of("1"))
  expect not may_clear_exposure(key, assessment_of("2"))
  expect not may_clear_exposure(key, report_on(30)) and not may_clear_exposure(key, incident_on(30))
  expect not may_clear_exposure(("cloud", "new"), review_on(30))
  expect not may_clear_exposure(("cloud", "new"), assessment_of("1"))
  expect may_clear_exposure(("cloud", "1"), withdrawn_by("ann", major_on(-10)))
  expect not may_clear_exposure(("cloud", "2"), withdrawn_by("ann", major_on(-9)))
  expect not may_clear_exposure(("cloud", "0"), withdrawn_by("ann", incident_on(-10)))
}
