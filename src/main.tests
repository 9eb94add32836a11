// Tests of the whole server: against a model, under faults, and with every route and caller.
import json
import tasks
import time { Date }
import server/access_test { Customer }
import server/request_search
import server/scenarios { Reply, TestClient, day, kill, start, wait }
import ./comparison { expect_same }
import ./model { Bank, Logged, later_by, tier_names }
import ./scenes { add_firms, add_service, hire, link, log_event, signed_in, with_server }

with scenarios

// There are four services and four firms, so that random steps often meet.
type Number = Int where 0 <= it < 4
type Days = Int where 0 <= it <= 400

type Step =
  | set_criticality(service: Number, tier: Number)
  | retire(service: Number)
  | toggle_supplier(service: Number, firm: Number)
  | toggle_subcontractor(user: Number, firm: Number)
  | log(firm: Number, is_review: Bool, days_ago: Days)
  | withdraw(nth: Number)
  | pass(Days)
  | crash

type Steps = List<Step> where it.size <= 24

fn toggle(buyer: TestClient, edit links: Set<(Int, Int)>, pair: (Int, Int), path: Str) {
  method = if links.add(pair) { "PUT" } else { "DELETE" }
  if method == "DELETE" { _ = links.swap_remove(pair) }
  expect buyer.call(method, path, "").status() == 204
}

fn take_step(pat: TestClient, rita: TestClient, edit bank: Bank, step: Step) {
  match step {
    :set_criticality(service, tier) => {
      if bank.criticalities.has(service) {
        change = json.object().put("criticality", tier_names[tier]).finish()
        expect pat.patch("/services/s{service}", change).status() == 200
      } else {
        add_service(pat, "s{service}", tier_names[tier], [])
      }

      bank.criticalities[service] = tier
    }
    :retire(service) => if bank.criticalities.swap_remove(service) is not none {
      expect pat.delete("/services/s{service}").status() == 204
      bank.suppliers.retain(pair => pair.0 != service)
    }
    :toggle_supplier(service, firm) => if bank.criticalities.has(service) {
      toggle(pat, edit bank.suppliers, (service, firm), "/services/s{service}/suppliers/f{firm}")
    }
    :toggle_subcontractor(user, firm) => if user != firm {
      toggle(pat, edit bank.subcontractors, (user, firm), "/firms/f{user}/subcontractors/f{firm}")
    }
    :log(firm, is_review, days_ago) => {
      date = later_by(bank.today, -days_ago)
      kind = if is_review { "reviews" } else { "incidents" }
      bank.log.push(Logged {
        id: log_event(rita, "/firms/f{firm}/{kind}", "{date}"),
        firm,
        is_review,
        date,
      })
    }
    :withdraw(nth) => if edit bank.log.get(nth) is some(entry) {
      reply = rita.post("/firms/f{entry.firm}/log/{entry.id}/withdrawal", `{"reason":"Mistake"}`)
      expect reply.status() == if entry.is_withdrawn { 409 } else { 200 }
      entry.is_withdrawn = true
    }
    :pass(days) => {
      wait(days * day)
      bank.today = later_by(bank.today, days)
    }
    :crash => {
      kill()
      start([])
    }
  }
}

// Each run starts with three services that share f3, and with every firm but f1 overdue. So a
// single step can lower the tier of a firm that is overdue, or of one that is not.
const opening: List<Step> = [
  :set_criticality(0, 2),
  :set_criticality(1, 1),
  :set_criticality(2, 0),
  :toggle_supplier(0, 0),
  :toggle_supplier(1, 1),
  :toggle_supplier(2, 3),
  :toggle_subcontractor(0, 2),
  :toggle_subcontractor(2, 3),
  :toggle_subcontractor(1, 3),
  :pass(31),
]

test "the server agrees with a plain model" (steps: Steps) {
  set_time_limit(5m)
  with_server(() => {
    var pat = hire("pat", "procurement"), rita = hire("rita", "risk_officer")
    add_firms(pat, ["f0", "f1", "f2", "f3"])
    opened = Date.of(2027, 3, 1) else panic("that's a date")
    var bank = Bank { opened, today: opened }
    for step in opening + steps {
      before = copy bank
      take_step(pat, rita, edit bank, step)
      if step is :pass(_) { (pat, rita) = (signed_in("pat"), signed_in("rita")) }
      bank.note_past_tiers(before)
      expect_same(rita, bank)
    }
  })
}

test "staff who act at once leave every tier right, and an overdue review in place" {
  with_server(() => {
    (pat, paul, rita) =
      (hire("pat", "procurement"), hire("paul", "procurement"), hire("rita", "risk_officer"))
    add_firms(pat, ["acme", "cloud"])
    add_service(pat, "payments", "critical", ["cloud"])
    for id in ["cards", "loans", "post"] { add_service(pat, id, "low", ["acme"]) }
    wait(15 * day)
    calls = [
      pat.new_request("DELETE", "/services/payments", ""),
      paul.new_request("PUT", "/firms/acme/subcontractors/cloud", ""),
      rita.new_request("POST", "/firms/cloud/incidents", `{"date":"2027-03-10","summary":"Down"}`),
    ]
    statuses = simulate(only: [], () => tasks.map_index(3, i => calls[i].send().status()))
    expect statuses == [204, 204, 201]
    cloud = pat.get("/firms/cloud")
    expect cloud.text_at("reliance.tier") == "medium" and cloud.int_at("service_count") == 3
    expect cloud.text_at("deadline.due_on") == "2027-03-15"
  })
}

fn send_review(officer: TestClient) -> Reply {
  review = `{"date":"2027-03-01","summary":"Fine"}`
  officer.with_header("idempotency-key", "review").post("/firms/cloud/reviews", review)
}

// This runs many times, with a crash, a power loss or a disk fault at each write and sync in turn.
test "whatever fails, a change and its deadlines are saved together, and just once" {
  with_server(() => {
    (pat, rita) = (hire("pat", "procurement"), hire("rita", "risk_officer"))
    add_firms(pat, ["acme", "cloud"])
    add_service(pat, "payments", "critical", ["acme"])
    replies = simulate(() => tasks.map_index(2, i => {
      if i == 0 { pat.put("/firms/acme/subcontractors/cloud", "") } else { send_review(rita) }
    }))

    cloud = pat.get("/firms/cloud")
    is_linked = pat.get("/firms/acme").int_at("subcontractors.size") == 1
    is_reviewed = pat.get("/firms/cloud/log").int_at("items.size") == 1
    if replies[0].end is :status(204) { expect is_linked }
    if replies[1].end is :status(201) { expect is_reviewed }
    expect is_linked == (cloud.json_at("deadline") != "null")
    expect is_reviewed == (cloud.json_at("last_review") != "null")

    expect send_review(rita).status() == 201
    expect pat.get("/firms/cloud/log").int_at("items.size") == 1
  })
}

// Sends a request that works to each route, for the next two tests to copy.
fn set_up_bank(name: Str) -> Customer {
  (ada, pat, rita) =
    (signed_in("ada"), hire("{name}-pat", "procurement"), hire("{name}-rita", "risk_officer"))
  (acme, cloud) = ("{name}-acme", "{name}-cloud")
  add_firms(pat, [acme, cloud, "{name}-spare"])
  add_service(pat, "{name}-payments", "critical", [acme])
  link(pat, [acme, cloud])
  _ = log_event(rita, "/firms/{cloud}/reviews", "2026-01-01")
  incident = log_event(rita, "/firms/{acme}/incidents", "2027-02-01")
  _ = rita.post("/firms/{acme}/log/{incident}/withdrawal", `{"reason":"Mistake"}`)
  _ = rita.post(
    "/firms/{acme}/audit-reports",
    `{"from":"2026-01-01","to":"2026-12-31","summary":"SOC 2"}`,
  )
  Customer {
    people: [ada, pat, rita],
    refused: [
      (ada, "POST PUT PATCH DELETE /firms/*"),
      (ada, "POST PUT PATCH DELETE /services/*"),
      (pat, "POST /firms/:id/*"),
      (pat, "GET POST DELETE /staff/*"),
      (rita, "POST /firms"),
      (rita, "PUT PATCH DELETE /firms/*"),
      (rita, "POST PUT PATCH DELETE /services/*"),
      (rita, "GET POST DELETE /staff/*"),
    ],
  }
}

test "each route refuses strangers and the wrong roles" {
  set_time_limit(5m)
  access_test.run(with_server, set_up_bank, [:shared("/*")])
}

// This fails if a generated request breaks a rule in rules.stet, causes a panic or gets a 500.
test "no sequence of requests breaks a rule" (seed: request_search.Seed) {
  set_time_limit(5m)
  request_search.run(with_server, seed, set_up_bank)
}
