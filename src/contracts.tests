// How the interval in a firm's contract sets its deadline.
import json
import server/scenarios { TestClient, day, kill, start, wait }
import ./scenes {
  add_firms, add_service, due, give_interval, link, listed, log_event, log_major, set_criticality,
  with_bank, withdraw_entry,
}

with scenarios

fn review(officer: TestClient, firm: Str, date: Str) {
  _ = log_event(officer, "/firms/{firm}/reviews", date)
}

test "an interval sets its own firm's deadline, and that outlasts a restart" {
  with_bank((pat, _) => {
    give_interval(pat, "acme", 3)
    if each(false, true) {
      kill()
      start([])
    }

    expect due(pat, "acme") == "2027-03-01 periodic_review 3"
    acme = pat.get("/firms/acme")
    expect acme.text_at("deadline.counted_from") == "2026-12-01"
    for path in ["deadline.because", "reliance"] {
      expect acme.text_at("{path}.tier") == "critical"
      expect acme.int_at("{path}.review_every_months") == 6
    }

    expect due(pat, "host") == "2027-06-01 periodic_review"
    expect listed(pat.get("/deadlines?due_by=2027-03-31")) == ["acme 2027-03-01"]
  })
}

test "an interval counts from the latest review, until it's cleared" {
  with_bank((pat, rita) => {
    give_interval(pat, "wages", 12)
    expect due(pat, "wages") == "2027-12-01 periodic_review 12"
    expect pat.patch("/firms/wages", `{"name":"Wages Ltd"}`).status() == 200
    expect due(pat, "wages") == "2027-12-01 periodic_review 12"
    review(rita, "wages", "2027-01-08")
    expect due(pat, "wages") == "2028-01-08 periodic_review 12"
    give_interval(pat, "wages", none)
    expect due(pat, "wages") == "2029-01-08 periodic_review"
    expect pat.get("/firms/wages").json_at("contract_months") == "null"
  })
}

test "an interval that's the same as the tier's sets the date, and outlasts the tier" {
  with_bank((pat, _) => {
    give_interval(pat, "acme", 6)
    expect due(pat, "acme") == "2027-06-01 periodic_review 6"
    set_criticality(pat, "payments", "low")
    expect due(pat, "acme") == "2027-06-01 periodic_review 6"
    expect pat.get("/firms/acme").json_at("deadline.tier_lowered_on") == "null"
    expect due(pat, "host") == "2029-12-01 periodic_review"
  })
}

test "an exposure still brings a review forward" {
  with_bank((pat, rita) => {
    give_interval(pat, "acme", 3)
    _ = log_major(rita, "host", "2027-01-04")
    expect due(pat, "acme") == "2027-01-18 subcontractor_incident: acme host"
    expect pat.get("/firms/acme").int_at("contract_months") == 3
    review(rita, "acme", "2027-01-08")
    expect due(pat, "acme") == "2027-04-08 periodic_review 3"
  })
}

test "an incident is the trigger only if it's earlier than the interval" {
  with_bank((pat, rita) => {
    give_interval(pat, "wages", 3)
    _ = log_event(rita, "/firms/wages/incidents", "2026-12-31")
    expect due(pat, "wages") == "2027-03-01 periodic_review 3"
    _ = log_event(rita, "/firms/wages/incidents", "2026-12-30")
    expect due(pat, "wages") == "2027-02-28 incident"
  })
}

test "a new firm's interval waits for a service and a first review" {
  with_bank((pat, rita) => {
    expect pat.post("/firms", `{"id":"mail","name":"Mail","contract_months":3}`).status() == 201
    expect due(pat, "mail") == "never"
    expect pat.put("/services/payments/suppliers/mail", "").status() == 204
    expect due(pat, "mail") == "2027-01-22 first_review"
    review(rita, "mail", "2026-11-30")
    expect due(pat, "mail") == "2027-02-28 periodic_review 3"
  })
}

test "an interval can make a firm overdue at once" {
  with_bank((pat, rita) => {
    give_interval(pat, "wages", 1)
    expect due(pat, "wages") == "2027-01-01 periodic_review 1"
    expect listed(pat.get("/deadlines?overdue=true")) == ["wages 2027-01-01"]
    review(rita, "wages", "2027-01-08")
    expect due(pat, "wages") == "2027-02-08 periodic_review 1"
  })
}

test "an interval applies only while it's no longer than the months of its firm's tier" {
  with_bank((pat, _) => {
    give_interval(pat, "host", 7)
    expect pat.get("/firms/host").int_at("contract_months") == 7
    expect due(pat, "host") == "2027-06-01 periodic_review"
    set_criticality(pat, "payments", "high")
    expect due(pat, "host") == "2027-07-01 periodic_review 7"
    set_criticality(pat, "payments", "critical")
    expect due(pat, "host") == "2027-06-01 periodic_review"
  })
}

test "an interval applies only while it's no longer than the months of a tier that sharing raised" {
  with_bank((pat, rita) => {
    add_firms(pat, ["mail"])
    review(rita, "mail", "2026-12-01")
    for id in ["cards", "loans", "post"] { add_service(pat, id, "high", ["mail"]) }
    for months in [7, 12, 13] {
      give_interval(pat, "mail", months)
      expect pat.get("/firms/mail").int_at("contract_months") == months
      expect due(pat, "mail") == "2027-06-01 periodic_review"
    }

    give_interval(pat, "mail", 6)
    expect due(pat, "mail") == "2027-06-01 periodic_review 6"
    give_interval(pat, "mail", 3)
    expect due(pat, "mail") == "2027-03-01 periodic_review 3"

    give_interval(pat, "mail", 9)
    expect pat.delete("/services/post/suppliers/mail").status() == 204
    expect pat.get("/firms/mail").text_at("reliance.tier") == "high"
    expect due(pat, "mail") == "2027-09-01 periodic_review 9"
    expect pat.put("/services/post/suppliers/mail", "").status() == 204
    expect due(pat, "mail") == "2027-06-01 periodic_review"
  })
}

test "an interval gives no deadline to a firm that's no longer relied on" {
  with_bank((pat, _) => {
    expect pat.delete("/services/payroll").status() == 204
    give_interval(pat, "wages", 1)
    expect due(pat, "wages") == "never"
  })
}

test "a review that's overdue by its contract outlasts each tier, and the last one explains it" {
  with_bank((pat, _) => {
    give_interval(pat, "acme", 1)
    set_criticality(pat, "payments", "low")
    expect pat.get("/firms/acme").json_at("deadline.tier_lowered_on") == "null"
    wait(day)
    expect pat.delete("/services/payments").status() == 204
    give_interval(pat, "acme", each<Int?>(1, 36, none))
    expect due(pat, "acme") == "2027-01-01 periodic_review 1"
    expect pat.get("/firms/acme").text_at("deadline.because.tier") == "low"
    expect pat.get("/firms/acme").text_at("deadline.tier_lowered_on") == "2027-01-09"
  })
}

test "losing a tier again, with no interval, keeps what was overdue the first time" {
  with_bank((pat, _) => {
    give_interval(pat, "wages", 1)
    expect pat.delete("/services/payroll/suppliers/wages").status() == 204
    give_interval(pat, "wages", none)
    for method in ["PUT", "DELETE"] {
      expect pat.call(method, "/services/payroll/suppliers/wages", "").status() == 204
      expect due(pat, "wages") == "2027-01-01 periodic_review 1"
    }
  })
}

test "no change of interval puts off an overdue review" {
  with_bank((pat, rita) => {
    (months, next) = each<(Int?, Str)>(
      (12, "2028-01-08 periodic_review 12"),
      (36, "2029-01-08 periodic_review"),
      (none, "2029-01-08 periodic_review"),
    )

    give_interval(pat, "wages", 1)
    give_interval(pat, "wages", months)
    kill()
    start([])
    expect due(pat, "wages") == "2027-01-01 periodic_review 1"
    expect listed(pat.get("/deadlines?overdue=true")) == ["wages 2027-01-01"]
    expect pat.get("/firms/wages").json_at("contract_months") == json.encode(months)
    expect pat.get("/firms/wages").json_at("deadline.tier_lowered_on") == "null"
    review(rita, "wages", "2027-01-08")
    expect due(pat, "wages") == next
  })
}

test "an overdue review outlasts two longer intervals, and then its tier" {
  with_bank((pat, rita) => {
    add_firms(pat, ["mail"])
    review(rita, "mail", "2026-01-01")
    link(pat, ["acme", "mail"])
    for months in [2, 4, 6] { give_interval(pat, "mail", months) }
    expect due(pat, "mail") == "2026-03-01 periodic_review 2"
    expect pat.delete("/services/payments").status() == 204
    expect due(pat, "mail") == "2026-03-01 periodic_review 2"
  })
}

// Gives payroll another supplier, whose only review is on this day.
fn add_mail(buyer: TestClient, officer: TestClient, reviewed: Str) {
  add_firms(buyer, ["mail"])
  expect buyer.put("/services/payroll/suppliers/mail", "").status() == 204
  review(officer, "mail", reviewed)
}

test "a withdrawal brings back a review that was overdue when the interval was cleared" {
  with_bank((pat, rita) => {
    add_mail(pat, rita, "2026-06-01")
    give_interval(pat, "mail", 3)
    expect due(pat, "mail") == "2026-09-01 periodic_review 3"
    mistake = log_event(rita, "/firms/mail/reviews", "2026-12-01")
    give_interval(pat, "mail", none)
    expect due(pat, "mail") == "2028-12-01 periodic_review"

    kill()
    start([])
    withdraw_entry(rita, "mail", mistake)
    expect due(pat, "mail") == "2026-09-01 periodic_review 3"
    expect pat.get("/firms/mail").json_at("deadline.tier_lowered_on") == "null"

    review(rita, "mail", "2026-10-07")
    expect due(pat, "mail") == "2027-01-07 periodic_review 3"
    expect listed(pat.get("/deadlines?overdue=true")) == ["mail 2027-01-07"]
    review(rita, "mail", "2026-10-08")
    expect due(pat, "mail") == "2028-10-08 periodic_review"
  })
}

test "a late review is judged by each interval that was lengthened, as of the day that it was" {
  with_bank((pat, rita) => {
    add_mail(pat, rita, "2026-09-01")
    for months in [3, 6] { give_interval(pat, "mail", months) }
    expect due(pat, "mail") == "2026-12-01 periodic_review 3"

    wait(144 * day)  // It's now 2027-06-01.
    (buyer, officer) = (scenes.signed_in("pat"), scenes.signed_in("rita"))
    give_interval(buyer, "mail", none)
    review(officer, "mail", "2026-11-01")
    expect due(buyer, "mail") == "2027-05-01 periodic_review 6"
    expect listed(buyer.get("/deadlines?overdue=true")) == ["mail 2027-05-01"]
    review(officer, "mail", "2026-12-01")
    expect due(buyer, "mail") == "2028-12-01 periodic_review"
  })
}

// Returns the deadline's tier, and the day that it was lowered if it has been.
fn explanation(reader: TestClient, firm: Str) -> Text {
  reply = reader.get("/firms/{firm}")
  tier = reply.text_at("deadline.because.tier")
  lowered_on = json.decode<Text?>(reply.json_at("deadline.tier_lowered_on")) else return tier
  "{tier} until {lowered_on}"
}

test "an old interval explains a deadline only until today's tier or a lost one ties with it" {
  with_bank((pat, rita) => {
    overdue = "2026-12-01 periodic_review 3"
    add_mail(pat, rita, "2026-09-01")
    give_interval(pat, "mail", 3)
    give_interval(pat, "mail", none)
    expect due(pat, "mail") == overdue and explanation(pat, "mail") == "medium"
    set_criticality(pat, "payroll", "high")
    expect due(pat, "mail") == overdue and explanation(pat, "mail") == "medium"
    give_interval(pat, "mail", 3)
    expect due(pat, "mail") == overdue and explanation(pat, "mail") == "high"

    expect pat.delete("/services/payroll/suppliers/mail").status() == 204
    kill()
    start([])
    expect due(pat, "mail") == overdue and explanation(pat, "mail") == "high until 2027-01-08"
    expect listed(pat.get("/deadlines?overdue=true")) == ["mail 2026-12-01"]
  })
}

test "an old interval has no part in the deadline of an incident that's logged late" {
  with_bank((pat, rita) => {
    give_interval(pat, "wages", 3)
    give_interval(pat, "wages", none)
    _ = log_event(rita, "/firms/wages/incidents", "2026-10-01")
    expect due(pat, "wages") == "2026-11-30 incident" and explanation(pat, "wages") == "medium"
    expect listed(pat.get("/deadlines?overdue=true")) == ["wages 2026-11-30"]
  })
}
