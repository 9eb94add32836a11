import json
import tasks
import server/scenarios { TestClient, day, kill, start, wait }
import ./scenes {
  add_firms, add_service, assess, chain_at, due, hire, link, log_event, log_major, review_naming,
  set_criticality, with_bank, withdraw_entry,
}

with scenarios

fn log_outage(officer: TestClient) -> Text { log_major(officer, "cloud", "2027-01-04") }

fn unlink(buyer: TestClient, user: Str, firm: Str) {
  expect buyer.delete("/firms/{user}/subcontractors/{firm}").status() == 204
}

// Returns the chain of each exposure that's listed.
fn chains(reader: TestClient, query: Str = "") -> List<Text> {
  reply = reader.get("/exposures?{query}")
  List.filled_by(reply.int_at("items.size"), at => chain_at(reply, "items.{at}.chain"))
}

test "a major incident exposes the firms above it, and that outlasts a restart" {
  with_bank((pat, rita) => {
    outage = log_outage(rita)
    if each(false, true) {
      kill()
      start([])
    }

    expect chains(pat) == ["acme host cloud", "host cloud", "wages cloud"]
    expect pat.get("/exposures").json_at("items.0")
      == `{"firm":"acme","incident":"`
        + outage
        + `","incident_date":"2027-01-04",`
        + `"chain":["acme","host","cloud"],"exposed_on":"2027-01-08","closed_by":null}`
  })
}

test "an ordinary incident exposes nobody" {
  with_bank((pat, rita) => {
    event = `{"date":"2027-01-04","summary":"Down"` + each("}", `,"severity":"ordinary"}`)
    expect rita.post("/firms/cloud/incidents", event).status() == 201
    expect chains(pat) == []
    expect due(pat, "cloud") == "2027-01-18 incident"
    expect pat.get("/deadlines?due_by=2027-05-31").int_at("items.size") == 1
  })
}

test "a firm is exposed once, by its shortest chain, and never to its own incident" {
  with_bank((pat, rita) => {
    link(pat, ["acme", "cloud", "acme"])
    _ = log_outage(rita)
    expect chains(pat) == ["acme cloud", "host cloud", "wages cloud"]
  })
}

test "an incident reaches up a chain of 20 firms, and no further" {
  with_bank((pat, rita) => {
    line = List.filled_by(21, n => "f{n + 1}")
    add_firms(pat, line.map(id => id[..]))
    link(pat, line.map(id => id[..]))
    _ = log_major(rita, "f21", "2027-01-04")
    expect chains(pat) == List.filled_by(19, n => line[n + 1..].join(" ")).sorted()
  })
}

test "exposures are listed in the order of logging, and narrowed by firm and incident" {
  with_bank((pat, rita) => {
    (later, outage) = (log_major(rita, "host", "2027-01-06"), log_outage(rita))
    expect chains(pat) == ["acme host", "acme host cloud", "host cloud", "wages cloud"]
    expect chains(pat, "firm=&incident=") == chains(pat)
    expect chains(pat, "firm=acme") == ["acme host", "acme host cloud"]
    expect chains(pat, "incident={later}") == ["acme host"]
    expect chains(pat, "firm=acme&incident={outage}") == ["acme host cloud"]
    expect chains(pat, "firm=wages&incident={later}") == [] and chains(pat, "firm=power") == []

    withdraw_entry(rita, "cloud", outage)
    expect chains(pat) == ["acme host"] and chains(pat, "firm=acme") == ["acme host"]
    expect chains(pat, "incident={outage}") == []
  })
}

test "a filter has to name a firm, or what was once a major incident" {
  with_bank((pat, rita) => {
    expect chains(pat, "incident={log_major(rita, "acme", "2027-01-04")}") == []
    for id in [
      "ghost",
      "x".repeat(20_000),
      log_event(rita, "/firms/cloud/incidents", "2027-01-04"),
      log_event(rita, "/firms/cloud/reviews", "2027-01-04"),
    ] {
      for filter in ["firm", "incident", "firm=acme&incident"] {
        expect pat.get("/exposures?{filter}={id}").status() == 404
      }
    }
  })
}

test "a firm that was ever exposed can't be removed, and the older refusals come first" {
  with_bank((pat, rita) => {
    add_firms(pat, ["spare", "former"])
    for id in ["spare", "former"] { link(pat, [id, "cloud"]) }
    outage = log_outage(rita)
    if each(false, true) { withdraw_entry(rita, "cloud", outage) }
    expect pat.delete("/firms/spare").text_at("error") == "linked"
    for id in ["spare", "former"] { unlink(pat, id, "cloud") }
    refusal = pat.delete("/firms/spare")
    expect refusal.status() == 409 and refusal.text_at("error") == "was_exposed"

    add_service(pat, "post", "low", ["former"])
    expect pat.delete("/services/post").status() == 204
    expect pat.delete("/firms/former").text_at("error") == "was_relied_on"
  })
}

test "removing a link ends no exposure, and restoring it makes no second one" {
  with_bank((pat, rita) => {
    _ = log_outage(rita)
    listed = pat.get("/exposures").body
    unlink(pat, "host", "cloud")
    expect pat.get("/exposures").body == listed
    expect due(pat, "acme") == "2027-01-18 subcontractor_incident: acme host cloud"
    wait(day)
    link(pat, ["acme", "cloud"])
    link(pat, ["host", "cloud"])
    expect pat.get("/exposures").body == listed
  })
}

test "a link exposes the firms above it until the 30th day after the logging" {
  with_bank((pat, rita) => {
    _ = log_outage(rita)
    add_firms(pat, ["mail", "print"])
    link(pat, ["print", "mail"])
    days = each(30, 31)
    wait(days * day)
    buyer = scenes.signed_in("pat")
    link(buyer, ["mail", "host"])
    if days == 30 {
      expect chains(buyer, "firm=mail") == ["mail host cloud"]
      expect chains(buyer, "firm=print") == ["print mail host cloud"]
      expect buyer.get("/exposures?firm=mail").text_at("items.0.exposed_on") == "2027-02-07"
    } else {
      expect chains(buyer) == ["acme host cloud", "host cloud", "wages cloud"]
    }
  })
}

test "a new link exposes nobody to a withdrawn incident, or by a link that has been removed" {
  with_bank((pat, rita) => {
    outage = log_outage(rita)
    if each(false, true) {
      withdraw_entry(rita, "cloud", outage)
    } else {
      unlink(pat, "host", "cloud")
    }

    add_firms(pat, ["mail"])
    link(pat, ["mail", "host"])
    unlink(pat, "mail", "host")
    expect pat.delete("/firms/mail").status() == 204
  })
}

test "a link that joins two chains exposes only the firms that are within 20" {
  with_bank((pat, rita) => {
    line = List.filled_by(21, n => "f{n + 1}")
    add_firms(pat, line.map(id => id[..]))
    gap = each(1, 2, 10, 20)
    link(pat, line[..gap].map(id => id[..]))
    link(pat, line[gap..].map(id => id[..]))
    _ = log_major(rita, "f21", "2027-01-04")
    link(pat, [line[gap - 1], line[gap]])
    expect chains(pat) == List.filled_by(19, n => line[n + 1..].join(" ")).sorted()
  })
}

test "an exposure doesn't begin before its incident was logged, even if the clock is set back" {
  with_bank((pat, rita) => {
    _ = log_outage(rita)
    scenarios.move_clock(-2 * day)
    link(pat, ["power", "cloud"])
    expect pat.get("/exposures?firm=power").text_at("items.0.exposed_on") == "2027-01-08"
  })
}

test "an exposure counts as an incident, by the exposed firm's own tier" {
  with_bank((pat, rita) => {
    outage = log_outage(rita)
    if each(false, true) {
      kill()
      start([])
    }

    expect due(pat, "cloud") == "2027-01-18 incident"
    expect due(pat, "host") == "2027-01-18 subcontractor_incident: host cloud"
    expect due(pat, "acme") == "2027-01-18 subcontractor_incident: acme host cloud"
    expect due(pat, "wages") == "2027-03-05 subcontractor_incident: wages cloud"
    expect due(pat, "power") == "2027-06-01 periodic_review"
    for firm in ["host", "acme", "wages"] {
      expect pat.get("/firms/{firm}").text_at("deadline.counted_from") == "2027-01-04"
    }

    first = pat.get("/deadlines")
    expect first.text_at("items.0.exposure.incident") == outage
    expect chain_at(first, "items.0.because.chain") == "acme"
  })
}

test "in a tie, a firm's own triggers come first, and then the incident that was logged first" {
  with_bank((pat, rita) => {
    link(pat, ["acme", "cloud", "acme"])
    _ = log_outage(rita)
    _ = log_major(rita, "host", "2027-01-04")
    expect due(pat, "acme") == "2027-01-18 subcontractor_incident: acme cloud"
    _ = log_event(rita, "/firms/acme/incidents", "2027-01-04")
    expect due(pat, "acme") == "2027-01-18 incident"

    add_firms(pat, ["mail", "print"])
    link(pat, ["acme", "mail", "print"])
    _ = log_major(rita, "print", "2027-01-08")
    expect due(pat, "mail") == "2027-01-22 first_review"
  })
}

test "withdrawing an incident ends its exposures, even overdue ones, and the next one counts" {
  with_bank((pat, rita) => {
    _ = log_major(rita, "host", "2027-01-06")
    old_outage = log_major(rita, "cloud", "2026-12-20")
    expect due(pat, "acme") == "2027-01-03 subcontractor_incident: acme host cloud"
    withdraw_entry(rita, "cloud", old_outage)
    expect due(pat, "acme") == "2027-01-20 subcontractor_incident: acme host"
    expect due(pat, "wages") == "2028-12-01 periodic_review"
  })
}

test "lowering a tier relaxes an exposure that isn't overdue" {
  with_bank((pat, rita) => {
    _ = log_outage(rita)
    set_criticality(pat, "payments", "low")
    expect due(pat, "acme") == "2027-04-04 subcontractor_incident: acme host cloud"
  })
}

test "an overdue exposure outlasts a lowering, even if its incident is logged afterward" {
  with_bank((pat, rita) => {
    is_logged_late = each(false, true)
    if is_logged_late { set_criticality(pat, "payments", "low") }
    _ = log_major(rita, "cloud", "2026-12-20")
    if not is_logged_late { set_criticality(pat, "payments", "low") }
    expect due(pat, "acme") == "2027-01-03 subcontractor_incident: acme host cloud"
    acme = pat.get("/firms/acme")
    expect acme.json_at("deadline.overdue") == "true"
    expect acme.text_at("deadline.tier_lowered_on") == "2027-01-08"
  })
}

test "a firm that no service relies on is exposed, and is due as soon as one does" {
  with_bank((pat, rita) => {
    add_firms(pat, ["spare"])
    link(pat, ["spare", "cloud"])
    _ = log_outage(rita)
    expect chains(pat, "firm=spare") == ["spare cloud"]
    expect pat.get("/firms/spare").json_at("deadline") == "null"
    unlink(pat, "spare", "cloud")
    expect pat.put("/services/payments/suppliers/spare", "").status() == 204
    expect due(pat, "spare") == "2027-01-18 subcontractor_incident: spare cloud"
  })
}

fn closed_by(reader: TestClient, firm: Str) -> Text? {
  json.decode<Text?>(reader.get("/exposures?firm={firm}").json_at("items.0.closed_by"))
}

test "a firm's own review closes an exposure if it's recent enough, or names the incident" {
  with_bank((pat, rita) => {
    outage = log_outage(rita)
    _ = log_event(rita, "/firms/cloud/reviews", "2027-01-08")
    expect due(pat, "cloud") == "2027-07-08 periodic_review" and chains(pat, "open=true").size == 3

    _ = log_event(rita, "/firms/host/reviews", "2027-01-06")
    expect due(pat, "host") == "2027-01-18 subcontractor_incident: host cloud"
    naming = review_naming(rita, "host", "2027-01-06", [outage]).text_at("id")
    expect due(pat, "host") == "2027-07-06 periodic_review"
    _ = log_event(rita, "/firms/wages/reviews", "2027-01-08")
    expect due(pat, "wages") == "2029-01-08 periodic_review"

    expect chains(pat, "open=true") == ["acme host cloud"]
    expect chains(pat, "open=false&incident={outage}") == ["host cloud", "wages cloud"]
    expect chains(pat, "firm=host&open=false") == ["host cloud"]
      and closed_by(pat, "host") == naming
    expect chains(pat, "firm=host&open=true") == []
    for bad in ["", "maybe"] {
      expect pat.get("/exposures?open={bad}").text_at("field") == "open"
    }
  })
}

test "a review that was logged before an exposure began doesn't close it, even on the same day" {
  with_bank((pat, rita) => {
    _ = log_outage(rita)
    _ = log_event(rita, "/firms/power/reviews", "2027-01-08")
    link(pat, ["power", "cloud"])
    _ = log_event(rita, "/firms/power/reviews", "2027-01-07")
    expect due(pat, "power") == "2027-01-18 subcontractor_incident: power cloud"
  })
}

test "a firm that's exposed late is overdue at once, and a review from the day before is too old" {
  with_bank((pat, rita) => {
    _ = log_outage(rita)
    add_firms(pat, ["mail"])
    expect pat.put("/services/payments/suppliers/mail", "").status() == 204
    _ = log_event(rita, "/firms/mail/reviews", "2026-12-01")
    wait(30 * day)
    (buyer, officer) = (scenes.signed_in("pat"), scenes.signed_in("rita"))
    link(buyer, ["mail", "host"])
    _ = log_event(officer, "/firms/mail/reviews", "2027-02-06")
    expect due(buyer, "mail") == "2027-01-18 subcontractor_incident: mail host cloud"
    expect buyer.get("/firms/mail").json_at("deadline.overdue") == "true"
    _ = log_event(officer, "/firms/mail/reviews", "2027-02-07")
    expect due(buyer, "mail") == "2027-08-07 periodic_review"
  })
}

test "withdrawing a closing review reopens the exposure, unless another closes it" {
  with_bank((pat, rita) => {
    outage = log_outage(rita)
    first = review_naming(rita, "acme", "2027-01-04", [outage]).text_at("id")
    second = log_event(rita, "/firms/acme/reviews", "2027-01-08")
    expect closed_by(pat, "acme") == first
    withdraw_entry(rita, "acme", first)
    expect closed_by(pat, "acme") == second
    withdraw_entry(rita, "acme", second)
    expect closed_by(pat, "acme") is none
    expect due(pat, "acme") == "2027-01-18 subcontractor_incident: acme host cloud"
  })
}

test "a review can't name another firm's incident unless it stands, and reached the firm by then" {
  with_bank((pat, rita) => {
    (outage, mistake) = (log_outage(rita), log_outage(rita))
    withdraw_entry(rita, "cloud", mistake)
    ordinary = log_event(rita, "/firms/cloud/incidents", "2027-01-04")
    for refusal in [
      review_naming(rita, "power", "2027-01-08", [outage]),
      review_naming(rita, "acme", "2027-01-03", [outage]),
      review_naming(rita, "acme", "2027-01-08", [mistake]),
      review_naming(rita, "acme", "2027-01-08", [ordinary]),
    ] {
      expect refusal.status() == 400 and refusal.text_at("error") == "cannot_cover"
    }

    expect pat.get("/firms/acme/log").int_at("items.size") == 1
  })
}

test "an assessment closes just its own exposure, and isn't a review" {
  with_bank((pat, rita) => {
    (outage, later) = (log_outage(rita), log_major(rita, "host", "2027-01-06"))
    first = assess(rita, "acme", "2027-01-08", outage)
    expect first.json_at("fact")
      == `{"kind":"assessment","date":"2027-01-08","summary":"Unaffected","incident":"`
        + "{outage}\"}"
    expect due(pat, "acme") == "2027-01-20 subcontractor_incident: acme host"
    expect assess(rita, "acme", "2027-01-08", later).status() == 201
    expect due(pat, "acme") == "2027-06-01 periodic_review"
    expect pat.get("/firms/acme").text_at("last_review") == "2026-12-01"

    withdraw_entry(rita, "acme", first.text_at("id"))
    expect due(pat, "acme") == "2027-01-18 subcontractor_incident: acme host cloud"
    withdraw_entry(rita, "cloud", outage)
    expect due(pat, "acme") == "2027-06-01 periodic_review"
    expect due(pat, "host") == "2027-01-20 incident"
    expect due(pat, "cloud") == "2027-06-01 periodic_review"
    expect due(pat, "wages") == "2028-12-01 periodic_review"
    expect chains(pat, "incident={outage}") == []
  })
}

test "an assessment needs an exposure to an incident that stands, and isn't dated after it" {
  with_bank((pat, rita) => {
    (outage, mistake) = (log_outage(rita), log_outage(rita))
    withdraw_entry(rita, "cloud", mistake)
    ordinary = log_event(rita, "/firms/cloud/incidents", "2027-01-04")
    logs = ["acme", "cloud", "power"].map(firm => pat.get("/firms/{firm}/log").body)
    for refusal in [
      assess(rita, "cloud", "2027-01-08", outage),
      assess(rita, "power", "2027-01-08", outage),
      assess(rita, "acme", "2027-01-03", outage),
      assess(rita, "acme", "2027-01-08", ordinary),
      assess(rita, "acme", "2027-01-08", mistake),
      assess(rita, "acme", "2027-01-08", ""),
      assess(rita, "acme", "2027-01-08", "x".repeat(40_000)),
    ] {
      expect refusal.status() == 400 and refusal.text_at("error") == "not_exposed"
    }

    for id in [outage, ordinary] {
      expect assess(rita, "acme", "2027-01-09", id).text_at("error") == "in_the_future"
    }

    expect assess(pat, "acme", "2027-01-08", outage).status() == 403
    expect assess(rita, "ghost", "2027-01-08", outage).status() == 404
    expect ["acme", "cloud", "power"].map(firm => pat.get("/firms/{firm}/log").body) == logs
  })
}

test "a closed exposure stays closed when its link is restored, and may be assessed again" {
  with_bank((pat, rita) => {
    outage = log_outage(rita)
    unlink(pat, "host", "cloud")
    first = assess(rita, "acme", "2027-01-04", outage).text_at("id")
    link(pat, ["host", "cloud"])
    expect assess(rita, "acme", "2027-01-08", outage).status() == 201
    expect chains(pat, "firm=acme") == ["acme host cloud"] and closed_by(pat, "acme") == first
  })
}

test "an assessment closes an exposure that was overdue when the tier was lowered" {
  with_bank((pat, rita) => {
    outage = log_major(rita, "cloud", "2026-12-20")
    set_criticality(pat, "payments", "low")
    expect assess(rita, "acme", "2027-01-08", outage).status() == 201
    expect due(pat, "acme") == "2029-12-01 periodic_review"
  })
}

test "staff who link, log, assess and withdraw at once leave each firm exposed just once" {
  with_bank((pat, rita) => {
    (paul, ravi) = (hire("paul", "procurement"), hire("ravi", "risk_officer"))
    mistake = log_major(rita, "cloud", "2026-12-20")
    add_firms(pat, ["mail"])
    replies = simulate(only: [], () => tasks.map_index(4, i => match i {
      0 => pat.put("/firms/mail/subcontractors/host", "")
      1 => paul.put("/firms/mail/subcontractors/wages", "")
      2 => {
        _ = log_outage(rita)
        assess(rita, "acme", "2027-01-08", mistake)
      }
      else => ravi.post("/firms/cloud/log/{mistake}/withdrawal", `{"reason":"Wrong date"}`)
    }))

    expect replies[0].status() == 204 and replies[1].status() == 204 and replies[3].status() == 200
    expect replies[2].status() == 201 or replies[2].text_at("error") == "not_exposed"
    expect chains(pat, "open=true").map(chain => copy chain.cut(' ').0)
      == ["acme", "host", "mail", "wages"]
    expect due(pat, "acme") == "2027-01-18 subcontractor_incident: acme host cloud"
  })
}

// This runs many times, with a crash, a power loss or a disk fault at each write and sync in turn.
test "whatever fails, an incident is saved with all of its exposures and deadlines, or none" {
  with_bank((pat, rita) => {
    outage = `{"date":"2027-01-04","summary":"Down","severity":"major"}`
    reply = simulate(() => rita.post("/firms/cloud/incidents", outage))
    is_logged = pat.get("/firms/cloud/log").int_at("items.size") == 2
    if reply.end is :status(201) { expect is_logged }
    expect chains(pat).size == if is_logged { 3 } else { 0 }
    expect pat.get("/deadlines?due_by=2027-03-05").int_at("items.size")
      == if is_logged { 4 } else { 0 }
  })
}
