import json
import tasks
import server/scenarios { TestClient, day, kill, move_clock, start, wait }
import ./scenes {
  add_firms, add_service, due, hire, log_event, move_clock_to, review_naming, set_criticality,
  with_server, withdraw_entry,
}
import ./state { Firm }

with scenarios

// Runs the scene with a buyer and a risk officer, at a bank whose critical service uses acme.
fn with_acme(scene: fn(TestClient, TestClient)) { with_server(() => play_with_acme(scene)) }

fn with_acme_in_january(scene: fn(TestClient, TestClient)) {
  scenes.with_server_in_january(() => play_with_acme(scene))
}

fn play_with_acme(scene: fn(TestClient, TestClient)) {
  (pat, rita) = (hire("pat", "procurement"), hire("rita", "risk_officer"))
  add_firms(pat, ["acme"])
  add_service(pat, "payments", "critical", ["acme"])
  scene(pat, rita)
}

test "the latest review sets the next, in whatever order they're logged" {
  with_acme((pat, rita) => {
    _ = log_event(rita, "/firms/acme/reviews", "2027-01-10")
    _ = log_event(rita, "/firms/acme/reviews", "2026-01-10")
    expect due(pat, "acme") == "2027-07-10 periodic_review"
    log = pat.get("/firms/acme/log")
    expect log.text_at("items.0.fact.date") == "2026-01-10"
      and log.text_at("items.0.logged.name") == "rita"
  })
}

test "an incident brings a review forward, until a review covers it" {
  with_acme((pat, rita) => {
    _ = log_event(rita, "/firms/acme/reviews", "2027-03-01")

    // That review can't have known of these, though they happened before it.
    _ = log_event(rita, "/firms/acme/incidents", "2027-02-20")
    wait(day)
    _ = log_event(rita, "/firms/acme/incidents", "2027-02-25")
    expect due(pat, "acme") == "2027-03-06 incident"
    _ = log_event(rita, "/firms/acme/reviews", "2027-03-01")
    expect due(pat, "acme") == "2027-03-11 incident"
    _ = log_event(rita, "/firms/acme/reviews", "2027-03-02")
    expect due(pat, "acme") == "2027-09-02 periodic_review"
  })
}

// The proofs take the order of the entries' ids for the order that they were logged in.
test "a review doesn't cover a later entry, even if the clock is set back between them" {
  with_acme((pat, rita) => {
    wait(2h)
    _ = log_event(rita, "/firms/acme/reviews", "2027-03-01")
    move_clock(-1h)
    if each(false, true) {
      kill()
      start([])
    }

    _ = log_event(rita, "/firms/acme/incidents", "2027-02-20")
    expect due(pat, "acme") == "2027-03-06 incident"
  })
}

test "after a lowering, only a recent enough review clears one that's overdue" {
  with_acme((pat, rita) => {
    _ = log_event(rita, "/firms/acme/reviews", "2026-06-01")
    set_criticality(pat, "payments", "low")
    expect due(pat, "acme") == "2026-12-01 periodic_review"
    _ = log_event(rita, "/firms/acme/reviews", "2026-07-01")
    expect due(pat, "acme") == "2027-01-01 periodic_review"
    wait(day)
    _ = log_event(rita, "/firms/acme/reviews", "2027-03-02")
    expect due(pat, "acme") == "2030-03-02 periodic_review"
  })
}

test "only a risk officer logs, and only what has happened to a known firm" {
  with_acme((pat, rita) => {
    kind = each("reviews", "incidents")
    event = `{"date":"2027-03-01","summary":"Done"}`
    expect pat.post("/firms/acme/{kind}", event).status() == 403
    expect rita.post("/firms/ghost/{kind}", event).status() == 404
    for date in ["2027-03-02", "9999-12-31", "2027-02-30"] {
      expect rita.post("/firms/acme/{kind}", event.replace("2027-03-01", date)).status() == 400
    }

    expect rita.get("/firms/acme/log").int_at("items.size") == 0
    expect rita.get("/firms/ghost/log").status() == 404
  })
}

test "a firm that has a log can't be removed" {
  with_acme((pat, rita) => {
    _ = log_event(rita, "/firms/acme/reviews", "2027-03-01")
    expect pat.delete("/services/payments").status() == 204
    expect pat.delete("/firms/acme").text_at("error") == "has_log"
  })
}

const mistake = `{"reason":"Logged against the wrong firm"}`

test "withdrawing a review brings back what it hid, even if the tier was lowered meanwhile" {
  with_acme((pat, rita) => {
    _ = log_event(rita, "/firms/acme/incidents", "2027-01-01")
    wrong = log_event(rita, "/firms/acme/reviews", "2027-03-01")
    expect pat.delete("/services/payments").status() == 204
    expect pat.get("/firms/acme").json_at("deadline") == "null"

    path = "/firms/acme/log/{wrong}/withdrawal"
    expect pat.post(path, mistake).status() == 403
    expect rita.post(path, mistake).status() == 200
    expect due(pat, "acme") == "2027-01-15 incident"
    expect pat.get("/firms/acme/log").text_at("items.0.withdrawn.logged.name") == "rita"
    expect rita.post(path, mistake).text_at("error") == "already_withdrawn"
    expect rita.post("/firms/ghost/log/{wrong}/withdrawal", mistake).status() == 404
  })
}

test "a withdrawn audit report covers nothing" {
  with_acme((pat, rita) => {
    report = `{"from":"2026-01-01","to":"2027-03-01","summary":"SOC 2"}`
    id = rita.post("/firms/acme/audit-reports", report).text_at("id")
    expect pat.get("/audit-gaps").int_at("items.size") == 0
    expect rita.post("/firms/acme/log/{id}/withdrawal", mistake).status() == 200
    expect pat.get("/audit-gaps").int_at("items.size") == 1
  })
}

test "logging an old review again doesn't clear an incident that has come to light since" {
  with_acme_in_january((pat, rita) => {
    misspelt = log_event(rita, "/firms/acme/reviews", "2026-12-01")
    _ = log_event(rita, "/firms/acme/incidents", "2026-11-20")
    if each(true, false) { withdraw_entry(rita, "acme", misspelt) }
    _ = log_event(rita, "/firms/acme/reviews", each("2026-12-01", "2026-12-02"))
    expect due(pat, "acme") == "2026-12-04 incident"
    expect pat.get("/firms/acme").json_at("deadline.overdue") == "true"
  })
}

test "a review covers an incident that was logged on or before its date" {
  with_acme_in_january((pat, rita) => {
    move_clock_to("2026-11-25")
    _ = log_event(scenes.signed_in("rita"), "/firms/acme/incidents", "2026-11-20")
    move_clock_to("2027-01-08")
    expect pat.get("/firms/acme/log").text_at("items.0.logged.at").starts_with("2026-11-25")

    (date, expected) =
      each(("2026-11-25", "2027-05-25 periodic_review"), ("2026-11-24", "2026-12-04 incident"))
    _ = log_event(rita, "/firms/acme/reviews", date)
    expect due(pat, "acme") == expected
  })
}

test "a review covers the incidents that it names, and no others that were logged late" {
  with_acme_in_january((pat, rita) => {
    outage = log_event(rita, "/firms/acme/incidents", "2026-11-20")
    review = review_naming(rita, "acme", "2026-12-01", [outage]).text_at("id")
    kill()
    start([])
    expect due(pat, "acme") == "2027-06-01 periodic_review"
    expect pat.get("/firms/acme/log").json_at("items.0.fact.covers") == json.encode([outage])

    _ = log_event(rita, "/firms/acme/incidents", "2026-11-25")
    withdraw_entry(rita, "acme", review)
    expect due(pat, "acme") == "2026-12-04 incident"
    expect review_naming(rita, "acme", "2026-12-01", [outage]).status() == 201
    expect due(pat, "acme") == "2026-12-09 incident"
    expect pat.get("/firms/acme").text_at("deadline.counted_from") == "2026-11-25"
  })
}

test "a review that names anything it can't cover isn't logged" {
  with_acme_in_january((pat, rita) => {
    add_firms(pat, ["cloud"])
    good = log_event(rita, "/firms/acme/incidents", "2026-12-01")
    withdrawn = log_event(rita, "/firms/acme/incidents", "2026-11-20")
    withdraw_entry(rita, "acme", withdrawn)
    report = `{"from":"2026-01-01","to":"2026-06-30","summary":"SOC 2"}`
    bad: List<Text> = [
      "unknown",
      "",
      "x".repeat(40_000),
      log_event(rita, "/firms/cloud/incidents", "2026-11-20"),
      rita.post("/firms/acme/audit-reports", report).text_at("id"),
      log_event(rita, "/firms/acme/reviews", "2026-11-20"),
      withdrawn,
      log_event(rita, "/firms/acme/incidents", "2026-12-02"),
    ]

    log = pat.get("/firms/acme/log").body
    for id in bad {
      choices: List<List<Text>> = [[id], [good, id]]
      for covers in choices {
        reply = review_naming(rita, "acme", "2026-12-01", covers)
        expect reply.status() == 400 and reply.text_at("error") == "cannot_cover"
      }
    }

    expect pat.get("/firms/acme/log").body == log
    expect review_naming(rita, "acme", "2026-12-01", [good]).status() == 201
  })
}

test "a review names up to 200 ids, a repeat counts once, and what it names can be withdrawn" {
  with_acme_in_january((pat, rita) => {
    outage = log_event(rita, "/firms/acme/incidents", "2026-11-20")
    expect review_naming(rita, "acme", "2026-12-01", []).json_at("fact")
      == `{"kind":"review","date":"2026-12-01","summary":"Fine"}`
    expect review_naming(rita, "acme", "2026-12-01", List.filled(201, outage)).status() == 400
    expect due(pat, "acme") == "2026-12-04 incident"
    expect review_naming(rita, "acme", "2026-12-01", List.filled(200, outage)).status() == 201
    withdraw_entry(rita, "acme", outage)
    expect pat.get("/firms/acme/log").json_at("items.0.fact.covers") == json.encode([outage])
    expect due(pat, "acme") == "2027-06-01 periodic_review"
  })
}

test "an incident can't name anything, and a review can't ask for the old rule" {
  with_acme((_, rita) => {
    event = `{"date":"2027-03-01","summary":"Done",`
    expect rita.post("/firms/acme/incidents", event + `"covers":[]}`).status() == 400
    expect rita.post("/firms/acme/reviews", event + `"is_legacy":true}`).status() == 400
  })
}

test "a review that names an incident as it's withdrawn is logged whole or not at all" {
  with_acme((pat, rita) => {
    ravi = hire("ravi", "risk_officer")
    outage = log_event(rita, "/firms/acme/incidents", "2026-11-20")
    replies = simulate(only: [], () => tasks.map_index(2, i => {
      if i == 0 {
        review_naming(rita, "acme", "2026-12-01", [outage])
      } else {
        ravi.post("/firms/acme/log/{outage}/withdrawal", mistake)
      }
    }))

    expect replies[1].status() == 200
    if replies[0].status() == 201 {
      expect due(pat, "acme") == "2027-06-01 periodic_review"
    } else {
      expect replies[0].text_at("error") == "cannot_cover"
      expect due(pat, "acme") == "2027-03-15 first_review"
    }
  })
}

test "the log shows a major incident's severity, and either kind counts alike at its own firm" {
  with_acme((pat, rita) => {
    event = `"date":"2027-02-20","summary":"Down"`
    for bad in [`"high"`, `"Major"`, `""`, "null"] {
      expect rita.post("/firms/acme/incidents", "\{{event},\"severity\":{bad}}").status() == 400
    }

    (sent, shown) =
      each(("", ""), (`,"severity":"ordinary"`, ""), (`,"severity":"major"`, `,"severity":"major"`))
    expect rita.post("/firms/acme/incidents", "\{{event}{sent}}").status() == 201
    expect pat.get("/firms/acme/log").json_at("items.0.fact")
      == `{"kind":"incident",` + "{event}{shown}}"
    expect due(pat, "acme") == "2027-03-06 incident"
  })
}

// Returns the status and the code that an entry about wages is refused with.
fn refusal_of(state: State, fact: Fact, today: Day) -> Text {
  check_entry(state, "wages", fact, today) catch refusal {
    return "{refusal.status} {refusal.code}"
  }

  "none"
}

// Filling a log over HTTP takes too long for a scene, so slow/full_log.py does that.
test "a full log refuses a report before its length does, and any other fault comes first" {
  day_at = [0, 1_096, 1_097].map(days => standing.day_of(Moment.epoch() + days * day))
  (long_ago, today, tomorrow) = (day_at[0], day_at[1], day_at[2])
  fair = Review { date: today, summary: "Fine", is_legacy: false }
  logged = Stamp { staff_id: "rita", name: "rita", at: Moment.epoch() }

  var bank = State {}
  bank.firms.insert("wages", Firm { name: "Wages" })
  size = each(9_999, 10_000)
  for n in 0..size {
    bank.log.insert(("wages", "{n}"), Entry { fact: :review(fair), logged })
  }

  unknown: List<Text> = ["nope"]
  naming = Review { ..fair, covers: Frozen.of(unknown) }
  assessment = Assessment { date: today, summary: "Unaffected", incident: "nope" }
  expect refusal_of(bank, :review(Review { ..fair, date: tomorrow }), today) == "400 in_the_future"
  expect refusal_of(bank, :review(naming), today) == "400 cannot_cover"
  expect refusal_of(bank, :assessment(assessment), today) == "400 not_exposed"

  too_long = Report { from: long_ago, to: today, summary: "SOC 2" }
  refusals = [Fact.audit_report(too_long), :review(fair)].map(fact => refusal_of(bank, fact, today))
  if size == 10_000 {
    expect refusals == ["409 conflict", "409 conflict"]
  } else {
    expect refusals == ["400 period_too_long", "none"]
  }
}
