import server/scenarios { day, kill, start, wait }
import ./scenes { add_firms, add_service, hire, link, listed, with_server }

with scenarios

test "a deadline comes with the chain that explains it" {
  with_server(() => {
    pat = hire("pat", "procurement")
    add_firms(pat, ["acme", "cloud", "power", "unused"])
    add_service(pat, "payments", "critical", ["acme"])
    link(pat, ["acme", "cloud", "power"])
    expect pat.get("/deadlines").int_at("items.size") == 3
    expect pat.get("/firms/unused").json_at("deadline") == "null"
    expect pat.get("/deadlines").json_at("items.2") == pat.get("/firms/power").json_at("deadline")
    expect pat.get("/firms/power").json_at("deadline")
      == `{"firm":"power","due_on":"2027-03-15","overdue":false,"trigger":"first_review",`
        + `"counted_from":"2027-03-01","because":{"tier":"critical","review_every_months":6,`
        + `"service":"payments","criticality":"critical","chain":["acme","cloud","power"],`
        + `"raised_by_sharing":false},"tier_lowered_on":null,"exposure":null,`
        + `"contract_months":null}`
  })
}

test "a third service raises a shared subcontractor, and a third path doesn't" {
  with_server(() => {
    pat = hire("pat", "procurement")
    add_firms(pat, ["a", "b", "c", "cloud"])
    for id in ["a", "b", "c"] { link(pat, [id, "cloud"]) }
    add_service(pat, "cards", "medium", ["a", "b"])
    add_service(pat, "loans", "low", ["b", "cloud"])
    expect pat.get("/firms/cloud").text_at("reliance.tier") == "medium"
    expect pat.get("/firms/cloud").int_at("service_count") == 2

    add_service(pat, "post", "low", ["c"])
    first = pat.get("/deadlines")
    expect first.text_at("items.0.firm") == "cloud"
      and first.text_at("items.0.because.tier") == "high"
    expect first.json_at("items.0.because.raised_by_sharing") == "true"
    expect pat.get("/deadlines?due_by=2027-03-30").int_at("items.size") == 0
    expect pat.get("/deadlines?due_by=2027-03-31").int_at("items.size") == 1
  })
}

test "no way of lowering a tier erases an overdue review" {
  with_server(() => {
    pat = hire("pat", "procurement")
    add_firms(pat, ["acme", "cloud"])
    add_service(pat, "payments", "critical", ["acme"])
    link(pat, ["acme", "cloud"])
    wait(14 * day)
    expect pat.get("/deadlines?overdue=true").int_at("items.size") == 0
    wait(day)
    (method, path, body) = each(
      ("PATCH", "/services/payments", `{"criticality":"low"}`),
      ("DELETE", "/services/payments", ""),
      ("DELETE", "/services/payments/suppliers/acme", ""),
      ("DELETE", "/firms/acme/subcontractors/cloud", ""),
    )

    expect pat.call(method, path, body).status() < 300
    expect pat.delete("/firms/cloud").status() == 409
    kill()
    start([])
    owed = pat.get("/deadlines?overdue=true&due_by=2030-01-01")
    expect owed.text_at("items.1.due_on") == "2027-03-15"
      and owed.json_at("items.1.overdue") == "true"
    expect owed.json_at("items.1.because.chain") == `["acme","cloud"]`
    expect owed.text_at("items.1.tier_lowered_on") == "2027-03-16"
    expect not pat.get("/firms/cloud").json_at("reliance").contains("critical\"")
  })
}

test "a link that would make a chain of 21 firms is refused" {
  with_server(() => {
    pat = hire("pat", "procurement")
    ids = List.filled_by(21, n => "f{n}")
    add_firms(pat, ids.map(id => id[..]))
    link(pat, ids[..20].map(id => id[..]))
    add_service(pat, "payments", "critical", ["f0"])
    expect pat.put("/firms/f19/subcontractors/f20", "").status() == 409
    expect pat.get("/firms/f19").json_at("subcontractors") == "[]"
  })
}

test "a link can't be removed if that would leave only a chain of 21 firms" {
  with_server(() => {
    pat = hire("pat", "procurement")
    ids = List.filled_by(21, n => "f{n}")
    add_firms(pat, ids.map(id => id[..]))
    link(pat, ids.map(id => id[..]))
    link(pat, ["f0", "f20"])
    add_service(pat, "payments", "critical", ["f0"])
    expect pat.delete("/firms/f0/subcontractors/f20").status() == 409
    expect pat.get("/firms/f20").json_at("reliance.chain") == `["f0","f20"]`
  })
}

test "overdue=false lists just the deadlines that haven't passed" {
  scenes.with_server_in_january(() => {
    (pat, rita) = (hire("pat", "procurement"), hire("rita", "risk_officer"))
    add_firms(pat, ["acme", "b", "c"])
    add_service(pat, "payments", "critical", ["acme", "b", "c"])
    for (firm, date) in [("acme", "2026-07-07"), ("b", "2026-07-08"), ("c", "2026-12-01")] {
      _ = scenes.log_event(rita, "/firms/{firm}/reviews", date)
    }

    expect listed(pat.get("/deadlines?overdue=false")) == ["b 2027-01-08", "c 2027-06-01"]
    expect listed(pat.get("/deadlines?overdue=false&due_by=2027-01-08")) == ["b 2027-01-08"]
    expect listed(pat.get("/deadlines?overdue=false&due_by=2020-01-01")) == []
    expect pat.get("/deadlines?overdue=").text_at("field") == "overdue"

    first = pat.get("/deadlines?overdue=false&limit=1")
    last = pat.get("/deadlines?overdue=false&limit=1&cursor={first.text_at("next")}")
    expect listed(first) == ["b 2027-01-08"] and listed(last) == ["c 2027-06-01"]
    expect last.json_at("next") == "null"
  })
}
