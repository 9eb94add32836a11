// Tests of the whole server: against a model, under faults, and with every route and caller.
import json
import tasks
import time { Date }
import server/access_test { Customer }
import server/request_search
import server/scenarios { Reply, TestClient, day, kill, start, wait }
import ./comparison { expect_exposures, expect_firms, expect_lists, expect_overdue }
import ./model { Bank, Kind, Logged, Reason, later_by, tier_names }
import ./policy { Tier }
import ./scenes { add_firms, add_service, hire, link, log_event, signed_in, with_server }

with scenarios

// There are few services and firms, so that random steps often meet.
type Number = Int where 0 <= it < 4
type FirmNumber = Int where 0 <= it < 6
type Days = Int where 0 <= it <= 400
type Months = Int where 1 <= it <= 36

type Step =
  | set_criticality(service: Number, tier: Number)
  | retire(service: Number)
  | toggle_firm(FirmNumber)
  | set_contract(firm: FirmNumber, months: Months?)
  | toggle_supplier(service: Number, firm: FirmNumber)
  | toggle_subcontractor(user: FirmNumber, firm: FirmNumber)
  | review(firm: FirmNumber, days_ago: Days)
  | review_naming(firm: FirmNumber, days_ago: Days, nth: Number, other: Number)
  | incident(firm: FirmNumber, days_ago: Days)
  | major_incident(firm: FirmNumber, days_ago: Days)
  | assessment(firm: FirmNumber, days_ago: Days, nth: Number)
  | report(firm: FirmNumber, days_ago: Days, longer_by: Days)
  | withdraw(nth: Number)
  | pass(Days)
  | crash
  | other_policy(firm: FirmNumber, tier: Number, service_count: Number)

type Steps = List<Step> where it.size <= 24

fn toggle(buyer: TestClient, edit links: Set<(Int, Int)>, pair: (Int, Int), path: Str) {
  method = if links.add(pair) { "PUT" } else { "DELETE" }
  if method == "DELETE" { _ = links.swap_remove(pair) }
  expect buyer.call(method, path, "").status() == 204
}

fn toggle_firm(buyer: TestClient, edit bank: Bank, firm: Int) {
  if not bank.recorded_on.has(firm) {
    add_firms(buyer, ["f{firm}"])
    bank.recorded_on[firm] = bank.today
  } else if bank.why_kept(firm) is some(code) {
    expect buyer.delete("/firms/f{firm}").text_at("error") == code
  } else {
    expect buyer.delete("/firms/f{firm}").status() == 204
    _ = bank.recorded_on.swap_remove(firm)
    _ = bank.contracts.swap_remove(firm)
  }
}

fn log(officer: TestClient, edit bank: Bank, firm: Int, kind: Kind, days_ago: Int) {
  date = later_by(bank.today, -days_ago)
  (route, body) = match kind {
    :review(covers) => ("reviews", json.object().put("date", date).put("covers", covers))
    :incident(false) => ("incidents", json.object().put("date", date))
    :incident(true) => ("incidents", json.object().put("date", date).put("severity", "major"))
    :assessment(id) => ("assessments", json.object().put("date", date).put("incident", id))
    :report(from) => ("audit-reports", json.object().put("from", from).put("to", date))
  }

  reply = officer.post("/firms/f{firm}/{route}", body.put("summary", "As on file").finish())
  if not bank.recorded_on.has(firm) {
    expect reply.status() == 404
  } else if kind is :review(covers) and not covers.all(id => bank.may_name(firm, date, id)) {
    expect reply.text_at("error") == "cannot_cover"
  } else if kind is :assessment(id) and not bank.may_assess(firm, date, id) {
    expect reply.text_at("error") == "not_exposed"
  } else {
    expect reply.status() == 201
    bank.log.push(Logged { id: reply.text_at("id"), firm, kind, date, logged_on: bank.today })
  }
}

fn take_step(pat: TestClient, rita: TestClient, edit bank: Bank, step: Step) {
  match step {
    :set_criticality(service, tier) => {
      if bank.criticalities.has(service) {
        scenes.set_criticality(pat, "s{service}", tier_names[tier])
      } else {
        add_service(pat, "s{service}", tier_names[tier], [])
      }

      bank.criticalities[service] = tier
    }
    :retire(service) => if bank.criticalities.swap_remove(service) is not none {
      expect pat.delete("/services/s{service}").status() == 204
      bank.suppliers.retain(pair => pair.0 != service)
    }
    :toggle_firm(firm) => toggle_firm(pat, edit bank, firm)
    :set_contract(firm, months) => if bank.recorded_on.has(firm) {
      scenes.give_interval(pat, "f{firm}", months)
      bank.set_contract(firm, months)
    }
    :toggle_supplier(service, firm) => {
      if not (bank.criticalities.has(service) and bank.recorded_on.has(firm)) { return }
      toggle(pat, edit bank.suppliers, (service, firm), "/services/s{service}/suppliers/f{firm}")
    }
    :toggle_subcontractor(user, firm) => {
      if user == firm or not (bank.recorded_on.has(user) and bank.recorded_on.has(firm)) { return }
      toggle(pat, edit bank.subcontractors, (user, firm), "/firms/f{user}/subcontractors/f{firm}")
    }
    :review(firm, days_ago) => log(rita, edit bank, firm, :review([]), days_ago)
    :review_naming(firm, days_ago, nth, other) => {
      covers = [nth, other].filter_map(at => bank.log.get(at)?.id)
      log(rita, edit bank, firm, :review(covers), days_ago)
    }
    :incident(firm, days_ago) => log(rita, edit bank, firm, :incident(false), days_ago)
    :major_incident(firm, days_ago) => log(rita, edit bank, firm, :incident(true), days_ago)
    :assessment(firm, days_ago, nth) => if bank.log.get(nth)?.id is some(id) {
      log(rita, edit bank, firm, :assessment(id), days_ago)
    }
    :report(firm, days_ago, longer_by) => {
      log(rita, edit bank, firm, :report(later_by(bank.today, -days_ago - longer_by)), days_ago)
    }
    :withdraw(nth) => if edit bank.log.get(nth) is some(entry) {
      reply = rita.post("/firms/f{entry.firm}/log/{entry.id}/withdrawal", `{"reason":"Mistake"}`)
      expect reply.status() == if entry.is_withdrawn { 409 } else { 200 }
      entry.is_withdrawn = true
    }
    :pass(days) => {
      wait(days * day)
      bank.today = later_by(bank.today, days)
    }
    :crash => {
      kill()
      start([])
    }

    // The firm really had that tier, so a review that it made overdue stays due.
    :other_policy(firm, tier, service_count) => if bank.reason(firm) is some(reason) {
      scenes.restart_after_other_policy("f{firm}", Tier.all[tier], service_count)
      if tier == reason.tier { return }
      bank.past_tiers.push(bank.ending_today(firm, Reason {
        ..reason,
        tier: max(tier, reason.tier),
      }))
    }
  }
}

// Each run starts with three services that share f3, and with f0 and f3 overdue. f2 was recorded a
// day later, so it's due today. A single step can therefore lower the tier of a firm that's
// overdue, or of one that isn't. f4 has no links, and f5 isn't recorded.
const opening: List<Step> = [
  :toggle_firm(0),
  :toggle_firm(1),
  :toggle_firm(3),
  :pass(1),
  :toggle_firm(2),
  :toggle_firm(4),
  :set_criticality(0, 2),
  :set_criticality(1, 1),
  :set_criticality(2, 0),
  :toggle_supplier(0, 0),
  :toggle_supplier(1, 1),
  :toggle_supplier(2, 3),
  :toggle_subcontractor(0, 2),
  :toggle_subcontractor(2, 3),
  :toggle_subcontractor(1, 3),
  :pass(30),
]

fn expect_agreement(steps: [Step]) {
  with_server(() => {
    var pat = hire("pat", "procurement"), rita = hire("rita", "risk_officer")
    var bank = Bank { today: Date.of(2027, 3, 1) else panic("that's a date") }
    for step in opening + steps {
      before = copy bank
      take_step(pat, rita, edit bank, step)
      if step is :pass(_) { (pat, rita) = (signed_in("pat"), signed_in("rita")) }
      bank.note_the_past(before)
      expect_firms(rita, bank)
      expect_overdue(rita, bank)
      expect_exposures(rita, bank)
    }

    expect_lists(rita, bank)
  })
}

test "the server agrees with a plain model" (steps: Steps) {
  set_time_limit(5m)
  expect_agreement(steps)
}

// These steps are all in one firm's log, and within a few days, so that dates often tie.
type FewDays = Int where 0 <= it <= 2

type LogStep =
  | review(days_ago: FewDays)
  | review_naming(days_ago: FewDays, nth: Number, other: Number)
  | incident(days_ago: FewDays)
  | withdraw(nth: Number)
  | pass

type LogSteps = List<LogStep> where it.size <= 8

test "the server agrees with the model on which incidents a review covers" (steps: LogSteps) {
  set_time_limit(5m)
  expect_agreement(steps.map(step => match step {
    :review(days_ago) => Step.review(0, days_ago)
    :review_naming(days_ago, nth, other) => Step.review_naming(0, days_ago, nth, other)
    :incident(days_ago) => Step.incident(0, days_ago)
    :withdraw(nth) => Step.withdraw(nth)
    :pass => Step.pass(1)
  }))
}

// These steps follow two major incidents of f3, which f0, f1 and f2 use, and f4 doesn't yet.
type Recorded = Int where 0 <= it < 5

type ExposureStep =
  | toggle_link(user: Recorded, firm: Recorded)
  | major_incident(firm: Recorded, days_ago: FewDays)
  | review(firm: Recorded, days_ago: FewDays)
  | review_naming(firm: Recorded, days_ago: FewDays, nth: Number)
  | assessment(firm: Recorded, days_ago: FewDays, nth: Number)
  | withdraw(nth: Number)
  | set_criticality(tier: Number)
  | pass_a_day
  | pass_30_days

type ExposureSteps = List<ExposureStep> where it.size <= 12

test "the server agrees with the model on exposures" (steps: ExposureSteps) {
  set_time_limit(5m)
  outages: List<Step> = [:major_incident(3, 1), :major_incident(3, 40)]
  expect_agreement(
    outages + steps.map(step => match step {
      :toggle_link(user, firm) => Step.toggle_subcontractor(user, firm)
      :major_incident(firm, days_ago) => Step.major_incident(firm, days_ago)
      :review(firm, days_ago) => Step.review(firm, days_ago)
      :review_naming(firm, days_ago, nth) => Step.review_naming(firm, days_ago, nth, nth)
      :assessment(firm, days_ago, nth) => Step.assessment(firm, days_ago, nth)
      :withdraw(nth) => Step.withdraw(nth)
      :set_criticality(tier) => Step.set_criticality(0, tier)
      :pass_a_day => Step.pass(1)
      :pass_30_days => Step.pass(30)
    })
  )
}

// These steps are about f3, which three services share. Its periodic review starts out overdue, or
// not yet due.
type ContractStep =
  | set_contract(Months)
  | set_short_contract(Number)
  | clear_contract
  | set_criticality(service: Number, tier: Number)
  | retire(service: Number)
  | toggle_supplier(service: Number)
  | review(days_ago: Days)
  | incident(days_ago: Days)
  | withdraw(nth: Number)
  | pass(Days)

type ContractSteps = List<ContractStep> where it.size <= 16

test "the server agrees with the model on contract intervals" (steps: ContractSteps) {
  set_time_limit(5m)
  reviewed: List<Step> = [:review(3, each(200, 100))]
  expect_agreement(
    reviewed + steps.map(step => match step {
      :set_contract(months) => Step.set_contract(3, months)
      :set_short_contract(months) => Step.set_contract(3, months + 1)
      :clear_contract => Step.set_contract(3, none)
      :set_criticality(service, tier) => Step.set_criticality(service, tier)
      :retire(service) => Step.retire(service)
      :toggle_supplier(service) => Step.toggle_supplier(service, 3)
      :review(days_ago) => Step.review(3, days_ago)
      :incident(days_ago) => Step.incident(3, days_ago)
      :withdraw(nth) => Step.withdraw(nth)
      :pass(days) => Step.pass(days)
    })
  )
}

// Random steps seldom get as far as these.
test "the server agrees with the model on firms that leave and come back" {
  expect_agreement([
    // f4 is removed and comes back as a new firm. Then it loses a tier in time, and has to stay.
    :toggle_firm(4),
    :pass(10),
    :toggle_firm(4),
    :toggle_supplier(0, 4),
    :toggle_supplier(0, 4),
    :toggle_firm(4),
    :incident(4, 100),

    // f5 loses the same tier twice when it's overdue, by different chains, and can't be removed.
    :toggle_firm(5),
    :toggle_subcontractor(2, 5),
    :pass(31),
    :toggle_subcontractor(2, 5),
    :pass(5),
    :toggle_supplier(0, 5),
    :toggle_supplier(0, 5),
    :toggle_firm(5),
  ])
}

test "the server agrees with the model on incidents that two reviews name" {
  expect_agreement([
    :incident(0, 20),
    :incident(0, 10),
    :review_naming(0, 5, 0, 1),
    :review_naming(0, 15, 0, 0),
    :withdraw(2),
    :withdraw(3),
  ])
}

test "the server agrees with the model on ties" {
  expect_agreement([
    // An incident on the day that f0 was recorded is due with its first review.
    :incident(0, 31),

    // s0 and s1 are equally critical. s1 is nearer to f3, until s0 is just as near.
    :set_criticality(1, 2),
    :toggle_subcontractor(0, 3),

    // f0 loses its tier when it's overdue, and gets the same one from another service.
    :toggle_supplier(0, 0),
    :toggle_supplier(1, 0),
  ])
}

test "the server agrees with the model on reports that overlap, touch and are withdrawn" {
  expect_agreement([
    :report(2, 0, 20),
    :report(2, 100, 50),
    :report(2, 120, 100),
    :report(2, 90, 9),
    :report(2, 88, 0),
    :report(0, 2, 3),
    :report(1, 3, 2),
    :report(4, 2, 2),
    :review(3, 3),
    :withdraw(0),
  ])
}

test "the server agrees with the model after a release with another policy on sharing" {
  // f1 is medium, with one service, and would be overdue if it were critical.
  expect_agreement([:other_policy(1, each(0, 1, 3), each(1, 2))])
}

test "staff who act at once leave every tier right, and an overdue review in place" {
  with_server(() => {
    (pat, paul, rita) =
      (hire("pat", "procurement"), hire("paul", "procurement"), hire("rita", "risk_officer"))
    add_firms(pat, ["acme", "cloud"])
    add_service(pat, "payments", "critical", ["cloud"])
    for id in ["cards", "loans", "post"] { add_service(pat, id, "low", ["acme"]) }
    wait(15 * day)
    calls = [
      pat.new_request("DELETE", "/services/payments", ""),
      paul.new_request("PUT", "/firms/acme/subcontractors/cloud", ""),
      rita.new_request("POST", "/firms/cloud/incidents", `{"date":"2027-03-10","summary":"Down"}`),
    ]
    statuses = simulate(only: [], () => tasks.map_index(3, i => calls[i].send().status()))
    expect statuses == [204, 204, 201]
    cloud = pat.get("/firms/cloud")
    expect cloud.text_at("reliance.tier") == "medium" and cloud.int_at("service_count") == 3
    expect cloud.text_at("deadline.due_on") == "2027-03-15"
  })
}

test "staff who change one firm at once lose neither change, nor its overdue review" {
  with_server(() => {
    (pat, paul) = (hire("pat", "procurement"), hire("paul", "procurement"))
    add_firms(pat, ["acme"])
    add_service(pat, "payments", "critical", ["acme"])
    _ = log_event(hire("rita", "risk_officer"), "/firms/acme/reviews", "2026-12-01")
    scenes.give_interval(pat, "acme", 1)
    calls = [
      pat.new_request("PATCH", "/firms/acme", `{"contract_months":12}`),
      paul.new_request("PATCH", "/firms/acme", `{"name":"Acme Ltd"}`),
      paul.new_request("PATCH", "/services/payments", `{"criticality":"low"}`),
    ]
    statuses = simulate(only: [], () => tasks.map_index(3, i => calls[i].send().status()))
    expect statuses == [200, 200, 200]
    acme = pat.get("/firms/acme")
    expect acme.text_at("name") == "Acme Ltd" and acme.int_at("contract_months") == 12
    expect acme.text_at("deadline.due_on") == "2027-01-01"
  })
}

fn send_review(officer: TestClient) -> Reply {
  review = `{"date":"2027-03-01","summary":"Fine"}`
  officer.with_header("idempotency-key", "review").post("/firms/cloud/reviews", review)
}

// This runs many times, with a crash, a power loss or a disk fault at each write and sync in turn.
test "whatever fails, a change and its deadlines are saved together, and just once" {
  with_server(() => {
    (pat, rita) = (hire("pat", "procurement"), hire("rita", "risk_officer"))
    add_firms(pat, ["acme", "cloud"])
    add_service(pat, "payments", "critical", ["acme"])
    replies = simulate(() => tasks.map_index(2, i => {
      if i == 0 { pat.put("/firms/acme/subcontractors/cloud", "") } else { send_review(rita) }
    }))

    cloud = pat.get("/firms/cloud")
    is_linked = pat.get("/firms/acme").int_at("subcontractors.size") == 1
    is_reviewed = pat.get("/firms/cloud/log").int_at("items.size") == 1
    if replies[0].end is :status(204) { expect is_linked }
    if replies[1].end is :status(201) { expect is_reviewed }
    expect is_linked == (cloud.json_at("deadline") != "null")
    expect is_reviewed == (cloud.json_at("last_review") != "null")

    expect send_review(rita).status() == 201
    expect pat.get("/firms/cloud/log").int_at("items.size") == 1
  })
}

test "a filter that's misspelt, or meant for another route, is refused" {
  with_server(() => {
    (path, name) = each(
      ("/deadlines?dueby=2020-01-01", "dueby"),
      ("/audit-gaps?form=2026-01-01", "form"),
      ("/firms?overdue=true", "overdue"),
    )

    refusal = signed_in("ada").get(path)
    expect refusal.status() == 400 and refusal.text_at("message").contains(name)
  })
}

// The query parameters that README.md gives each route.
table parameters_of(pattern: Str) -> Str {
  "/deadlines"                                => "due_by overdue cursor limit"
  "/exposures"                                => "firm incident open cursor limit"
  "/audit-gaps"                               => "from to cursor limit"
  "/firms/:id/audit-gaps"                     => "from to"
  "/firms" or "/services"                     => "cursor limit"
  "/firms/:id/log" or "/firms/:id/dependents" => "cursor limit"
  else                                        => ""
}

test "every GET that needs sign-in takes its own query parameters, and refuses any other" {
  with_server(() => {
    (ada, pat) = (signed_in("ada"), hire("pat", "procurement"))
    add_firms(pat, ["acme"])
    add_service(pat, "acme", "low", ["acme"])
    queries = "cursor= limit=1 due_by=2027-01-01 overdue=false from=2027-01-01 to=2027-01-01 "
      + "firm=acme incident= open=true id=acme LIMIT=1 due-by=2027-01-01 empty= bare"

    reads = scenarios.served_routes().filter(route => route.0 == "GET" and route.1 != "/healthz")
    expect reads.size >= 10
    for (_, pattern) in reads {
      path = pattern.replace(":id", "acme")
      expect scenarios.anonymous().get("{path}?bare").status() == 401
      for query in queries.words() {
        (name, _) = query.cut('=')
        if parameters_of(pattern).words().has(name) {
          expect ada.get("{path}?{query}").status() == 200
          expect ada.get("{path}?{query}&b%61re").text_at("field") == "bare"
        } else {
          refusal = ada.get("{path}?{query}")
          expect refusal.status() == 400 and refusal.text_at("field") == name
        }
      }
    }

    expect pat.get("/staff?bare").status() == 403
    expect scenarios.anonymous().get("/healthz?bare").status() == 200
  })
}

// Sends a request that works to each route, for the next two tests to copy.
fn set_up_bank(name: Str) -> Customer {
  (ada, pat, rita) =
    (signed_in("ada"), hire("{name}-pat", "procurement"), hire("{name}-rita", "risk_officer"))
  (acme, cloud) = ("{name}-acme", "{name}-cloud")
  add_firms(pat, [acme, cloud, "{name}-spare"])
  add_service(pat, "{name}-payments", "critical", [acme])
  link(pat, [acme, cloud])
  _ = log_event(rita, "/firms/{cloud}/reviews", "2026-01-01")
  incident = log_event(rita, "/firms/{acme}/incidents", "2027-02-01")
  review = json.object().put("date", "2027-02-02").put("summary", "Fine").put("covers", [incident])
  _ = rita.post("/firms/{acme}/reviews", review.finish())
  _ = rita.post("/firms/{acme}/log/{incident}/withdrawal", `{"reason":"Mistake"}`)
  outage = scenes.log_major(rita, cloud, "2027-02-01")
  _ = scenes.assess(rita, acme, "2027-02-02", outage)
  _ = rita.post(
    "/firms/{acme}/audit-reports",
    `{"from":"2026-01-01","to":"2026-12-31","summary":"SOC 2"}`,
  )
  Customer {
    people: [ada, pat, rita],
    refused: [
      (ada, "POST PUT PATCH DELETE /firms/*"),
      (ada, "POST PUT PATCH DELETE /services/*"),
      (pat, "POST /firms/:id/*"),
      (pat, "GET POST DELETE /staff/*"),
      (rita, "POST /firms"),
      (rita, "PUT PATCH DELETE /firms/*"),
      (rita, "POST PUT PATCH DELETE /services/*"),
      (rita, "GET POST DELETE /staff/*"),
    ],
  }
}

test "each route refuses strangers and the wrong roles" {
  set_time_limit(5m)
  access_test.run(with_server, set_up_bank, [:shared("/*")])
}

// This fails if a generated request breaks a rule in rules.stet, causes a panic or gets a 500.
test "no sequence of requests breaks a rule" (seed: request_search.Seed) {
  set_time_limit(5m)
  request_search.run(with_server, seed, set_up_bank)
}
