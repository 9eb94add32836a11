// Helpers for the tests that run the real server on a simulated network, disk and clock. Each of
// those begins on 2027-03-01.
import json
import time { Date }
import server/rules
import server/saved_state
import server/scenarios { Reply, TestClient, anonymous, as_user }
import ./deadlines { DeadlineView }
import ./main
import ./policy { Tier }
import ./standing { Reliance }
import ./state { database }

pub fn with_server(scene: fn()) {
  scenarios.run(main.main, settings: ["ADMIN_NAME=ada", "ADMIN_PASSWORD=ada password"], scene)
}

// The same, but it begins on 2027-01-08.
pub fn with_server_in_january(scene: fn()) {
  with_server(() => {
    move_clock_to("2027-01-08")
    scene()
  })
}

pub fn move_clock_to(date: Str) {
  target = Date.parse(date) else panic("that isn't a date")
  scenarios.move_clock((target.day_number() - time.date(Clock.now()).day_number()) * scenarios.day)
}

// Runs the scene on 2027-01-08 with a buyer and a risk officer. Wages is medium and the other firms
// are critical, and each was reviewed on 2026-12-01.
pub fn with_bank(scene: fn(TestClient, TestClient)) {
  with_server_in_january(() => {
    (pat, rita) = (hire("pat", "procurement"), hire("rita", "risk_officer"))
    for id in ["acme", "cloud", "host", "power", "wages"] {
      add_firms(pat, [id])
      _ = log_event(rita, "/firms/{id}/reviews", "2026-12-01")
    }

    add_service(pat, "payments", "critical", ["acme"])
    add_service(pat, "payroll", "medium", ["wages"])
    link(pat, ["acme", "host", "cloud", "power"])
    link(pat, ["wages", "cloud"])
    scene(pat, rita)
  })
}

pub fn try_log_in(name: Str, password: Str) -> Reply {
  anonymous().post("/login", json.object().put("name", name).put("password", password).finish())
}

pub fn signed_in(name: Str) -> TestClient {
  as_user(name).with_login(try_log_in(name, "{name} password"))
}

pub fn add_person(admin: TestClient, name: Str, role: Str) -> Reply {
  person = json.object().put("name", name).put("password", "{name} password").put("role", role)
  admin.post("/staff", person.finish())
}

pub fn hire(name: Str, role: Str) -> TestClient {
  expect add_person(signed_in("ada"), name, role).status() == 201
  signed_in(name)
}

pub fn add_firms(buyer: TestClient, ids: [Str]) {
  for id in ids {
    expect buyer.post("/firms", json.object().put("id", id).put("name", id).finish()).status()
      == 201
  }
}

pub fn give_interval(buyer: TestClient, firm: Str, months: Int?) {
  change = `{"contract_months":` + json.encode(months) + "}"
  expect buyer.patch("/firms/{firm}", change).status() == 200
}

pub fn add_service(buyer: TestClient, id: Str, criticality: Str, suppliers: [Str]) {
  service = json.object().put("id", id).put("name", id).put("criticality", criticality)
  expect buyer.post("/services", service.finish()).status() == 201
  for firm in suppliers {
    expect buyer.put("/services/{id}/suppliers/{firm}", "").status() == 204
  }
}

pub fn set_criticality(buyer: TestClient, service: Str, criticality: Str) {
  change = json.object().put("criticality", criticality).finish()
  expect buyer.patch("/services/{service}", change).status() == 200
}

// Has each of these firms subcontract to the next.
pub fn link(buyer: TestClient, chain: [Str]) {
  for i in 1..chain.size {
    expect buyer.put("/firms/{chain[i - 1]}/subcontractors/{chain[i]}", "").status() == 204
  }
}

// Logs a review or an incident, and returns the entry's id.
pub fn log_event(officer: TestClient, path: Str, date: Str) -> Text {
  reply = officer.post(path, json.object().put("date", date).put("summary", "As on file").finish())
  expect reply.status() == 201
  reply.text_at("id")
}

// Logs a major incident, and returns its id.
pub fn log_major(officer: TestClient, firm: Str, date: Str) -> Text {
  incident = json.object().put("date", date).put("summary", "Down").put("severity", "major")
  reply = officer.post("/firms/{firm}/incidents", incident.finish())
  expect reply.status() == 201
  reply.text_at("id")
}

pub fn assess(officer: TestClient, firm: Str, date: Str, incident: Str) -> Reply {
  body = json.object().put("date", date).put("summary", "Unaffected").put("incident", incident)
  officer.post("/firms/{firm}/assessments", body.finish())
}

pub fn review_naming(officer: TestClient, firm: Str, date: Str, covers: [Text]) -> Reply {
  review = json.object().put("date", date).put("summary", "Fine").put("covers", covers)
  officer.post("/firms/{firm}/reviews", review.finish())
}

pub fn withdraw_entry(officer: TestClient, firm: Str, id: Str) {
  expect officer.post("/firms/{firm}/log/{id}/withdrawal", `{"reason":"Mistake"}`).status() == 200
}

// Returns the field of a 400, the code of a 409, or any other status.
pub fn outcome(reply: Reply) -> Text {
  match reply.status() {
    400 => "bad {reply.text_at("field")}"
    409 => reply.text_at("error")
    else => "{reply.status()}"
  }
}

// Returns the firm's deadline as its date and its trigger, followed by its `contract_months` or its
// exposure's chain if it has one.
pub fn due(reader: TestClient, firm: Str) -> Text {
  reply = reader.get("/firms/{firm}")
  if reply.json_at("deadline") == "null" { return "never" }

  var summary = "{reply.text_at("deadline.due_on")} {reply.text_at("deadline.trigger")}"
  months = reply.json_at("deadline.contract_months")
  if months != "null" { summary += " {months}" }
  if reply.json_at("deadline.exposure") != "null" {
    summary += ": {chain_at(reply, "deadline.exposure.chain")}"
  }

  summary
}

pub fn chain_at(reply: Reply, path: Str) -> Text {
  json.decode<List<Text>>(reply.json_at(path)).join(" ")
}

// Returns each firm on a page of deadlines, with the day that it's due.
pub fn listed(page: Reply) -> List<Text> {
  json.decode<List<DeadlineView>>(page.json_at("items")).map(item => "{item.firm} {item.due_on}")
}

// Restarts the server on the data that another release would have left, if its policy on sharing
// gave the firm this tier and this count of services.
pub fn restart_after_other_policy(firm: Str, tier: Tier, service_count: Size) {
  scenarios.kill()
  with saved_state.Store = database.open_in("data") {
    database.change(rules.no_caller(), (state, tx) => {
      var found = state.standing_of(firm)
      reliance = found.reliance.map(it => Reliance { ..it, tier })
      found.set_reliance(reliance, standing.day_of(tx.now))
      state.standings.put(firm, found)
      state.service_counts.put(firm, service_count)
    })

    database.close()
  }

  scenarios.start([])
}
