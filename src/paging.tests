import server/scenarios
import ./scenes { add_firms, add_service, hire, link, log_major, with_server_in_january }

with scenarios

test "a page has 50 items, unless `limit` asks for 1 to 200" {
  with_server_in_january(() => {
    pat = hire("pat", "procurement")
    add_firms(pat, ["wages"])
    add_service(pat, "payroll", "medium", ["wages"])
    for n in 0..51 {
      add_firms(pat, ["f{n}"])
      link(pat, ["f{n}", "wages"])
      expect pat.put("/services/payroll/suppliers/f{n}", "").status() == 204
    }

    _ = log_major(hire("rita", "risk_officer"), "wages", "2027-01-04")
    for (path, left) in [("/firms", 2), ("/deadlines", 2), ("/audit-gaps", 2), ("/exposures", 1)] {
      first = pat.get(path)
      last = pat.get("{path}?cursor={first.text_at("next")}")
      expect first.int_at("items.size") == 50 and last.int_at("items.size") == left
      expect last.json_at("next") == "null"
      for limit in ["0", "201", ""] {
        refusal = pat.get("{path}?limit={limit}")
        expect refusal.status() == 400 and refusal.text_at("field") == "limit"
      }
    }
  })
}

test "a cursor that can't be decoded is refused before a bad filter" {
  scenes.with_server(() => {
    for path in ["/deadlines?overdue=maybe", "/exposures?open=maybe"] {
      expect scenes.signed_in("ada").get("{path}&cursor=%ff").text_at("field") == "cursor"
    }
  })
}
