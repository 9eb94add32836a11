import server/scenarios { Reply, TestClient }
import ./model { later_by }
import ./scenes { add_firms, add_service, hire, link, with_server }

with scenarios

fn add_report(officer: TestClient, firm: Str, from: Str, to: Str) -> Reply {
  report = json.object().put("from", from).put("to", to).put("summary", "SOC 2 type II")
  officer.post("/firms/{firm}/audit-reports", report.finish())
}

test "the gaps are the days of the last 12 months that no report covers" {
  with_server(() => {
    (pat, rita) = (hire("pat", "procurement"), hire("rita", "risk_officer"))
    add_firms(pat, ["acme"])
    expect add_report(rita, "acme", "2026-07-02", "2026-12-31").status() == 201
    expect add_report(rita, "acme", "2025-07-01", "2026-06-30").status() == 201
    found = pat.get("/firms/acme/audit-gaps")
    expect found.json_at("window") == `{"from":"2026-03-02","to":"2027-03-01","days":365}`
    expect found.json_at("gaps")
      == `[{"from":"2026-07-01","to":"2026-07-01","days":1},`
        + `{"from":"2027-01-01","to":"2027-03-01","days":60}]`
    expect pat.get("/firms/acme/audit-gaps?to=2026-06-30").json_at("gaps") == "[]"
    expect pat.get("/firms/acme/audit-gaps?from=2025-06-30&to=2026-01-01").int_at("gaps.0.days")
      == 1
    expect pat.get("/firms/acme/audit-gaps?from=0000-01-01&to=9999-12-31").int_at("gaps.size") == 3
  })
}

test "the default window is 12 months, around a leap day and at the ends of the calendar" {
  with_server(() => {
    pat = hire("pat", "procurement")
    add_firms(pat, ["acme"])
    windows = [
      ("2027-02-28", "2028-02-27", 365),
      ("2027-03-01", "2028-02-28", 365),
      ("2027-03-01", "2028-02-29", 366),
      ("2027-03-02", "2028-03-01", 366),
      ("2028-02-28", "2029-02-27", 366),
      ("2028-03-01", "2029-02-28", 365),
      ("2099-03-01", "2100-02-28", 365),
      ("0000-01-01", "0000-12-31", 366),
      ("9999-01-01", "9999-12-31", 365),
    ]
    for (from, to, days) in windows {
      expect pat.get("/firms/acme/audit-gaps?to={to}").json_at("window")
        == json.object().put("from", from).put("to", to).put("days", days).finish()
    }
  })
}

test "the list has each firm that's relied on and has a gap, whatever its contractor's reports" {
  with_server(() => {
    (pat, rita) = (hire("pat", "procurement"), hire("rita", "risk_officer"))
    add_firms(pat, ["acme", "cloud", "unused"])
    add_service(pat, "payments", "critical", ["acme"])
    link(pat, ["acme", "cloud"])
    expect add_report(rita, "acme", "2026-01-01", "2027-03-01").status() == 201
    listed = pat.get("/audit-gaps")
    expect listed.int_at("items.size") == 1 and listed.text_at("items.0.firm") == "cloud"
    expect listed.text_at("items.0.tier") == "critical"
      and listed.int_at("items.0.gaps.0.days") == 365
  })
}

test "a period can't run backwards, and a report can't cover the future" {
  with_server(() => {
    (pat, rita) = (hire("pat", "procurement"), hire("rita", "risk_officer"))
    add_firms(pat, ["acme"])
    expect add_report(rita, "acme", "2026-02-01", "2026-01-31").status() == 400
    expect add_report(rita, "acme", "2026-02-01", "2027-03-02").status() == 400
    expect add_report(pat, "acme", "2026-02-01", "2026-02-01").status() == 403
    for query in ["from=2027-03-02", "from=2026-01-02&to=2026-01-01", "to=0000-01-01"] {
      expect rita.get("/audit-gaps?{query}").status() == 400
    }

    expect rita.get("/firms/ghost/audit-gaps").status() == 404
  })
}

test "a backwards report is a bad request even for an unknown firm, and a window has its own code" {
  scenes.with_bank((_, rita) => {
    for firm in ["wages", "ghost"] {
      refusal = add_report(rita, firm, "2026-01-02", "2026-01-01")
      expect refusal.status() == 400 and refusal.text_at("error") == "bad_request"
    }

    refusal = rita.get("/firms/wages/audit-gaps?from=2026-01-02&to=2026-01-01")
    expect refusal.status() == 400 and refusal.text_at("error") == "backwards"
  })
}

test "a report of over 1,096 days is refused, if nothing else is wrong with it" {
  scenes.with_server_in_january(() => {
    (pat, rita) = (hire("pat", "procurement"), hire("rita", "risk_officer"))
    add_firms(pat, ["acme"])
    for from in ["0026-10-01", "2023-12-31"] {
      refusal = add_report(rita, "acme", from, "2026-12-31")
      expect refusal.status() == 400 and refusal.text_at("error") == "period_too_long"
    }

    expect add_report(rita, "acme", "0026-10-01", "2027-01-09").text_at("error") == "in_the_future"
    expect add_report(rita, "ghost", "0026-10-01", "2026-12-31").status() == 404
    expect add_report(pat, "acme", "0026-10-01", "2026-12-31").status() == 403
    expect rita.get("/firms/acme/log").int_at("items.size") == 0
    expect add_report(rita, "acme", "2024-01-01", "2026-12-31").status() == 201
  })
}

type DaysAgo = Int where 0 <= it <= 1_500
type Years = Int where 0 <= it <= 2_000

test "a new report closes the gap for all of its days if that's up to 1,096, or else for none" (
  ended: DaysAgo,
  years_too_early: Years,
) {
  with_server(() => {
    (pat, rita) = (hire("pat", "procurement"), hire("rita", "risk_officer"))
    to = later_by(standing.day_of(Clock.now()), -ended)
    for at, days in [1_096, 1_097, 92 + 365 * years_too_early] {
      add_firms(pat, ["f{at}"])
      from = later_by(to, 1 - days)
      status = add_report(rita, "f{at}", "{from}", "{to}").status()
      found = rita.get("/firms/f{at}/audit-gaps?from={from}&to={to}")
      if days <= 1_096 {
        expect status == 201 and found.json_at("gaps") == "[]"
      } else {
        expect status == 400 and found.int_at("gaps.0.days") == days
      }
    }
  })
}
