import server/scenarios { kill, start }
import ./scenes { hire, outcome, with_server }

with scenarios

test "a firm is recorded once, however its name is typed" {
  with_server(() => {
    pat = hire("pat", "procurement")
    expect pat.post("/firms", `{"id":"acme","name":"Acme"}`).status() == 201
    kill()
    start([])
    expect pat.post("/firms", `{"id":"acme","name":"Other"}`).text_at("error") == "id_taken"
    expect pat.post("/firms", `{"id":"other","name":" ACME"}`).text_at("error") == "name_taken"
    expect pat.post("/firms", `{"id":"Not an id","name":"Other"}`).status() == 400
    expect pat.post("/firms", `{"id":"other","name":" "}`).status() == 400
  })
}

test "a firm is renamed, but not to another's name" {
  with_server(() => {
    pat = hire("pat", "procurement")
    scenes.add_firms(pat, ["acme", "cloud"])
    expect pat.patch("/firms/acme", `{"name":"Acme Ltd"}`).status() == 200
    expect pat.get("/firms/acme").text_at("name") == "Acme Ltd"
    expect pat.patch("/firms/cloud", `{"name":"acme ltd"}`).text_at("error") == "name_taken"
    expect pat.patch("/firms/ghost", `{"name":"Ghost"}`).status() == 404
  })
}

test "a firm is recorded with or without a contract interval" {
  with_server(() => {
    pat = hire("pat", "procurement")
    months = each("1", "36", "null")
    mail = `{"id":"mail","name":"Mail","contract_months":` + months + "}"
    created = pat.post("/firms", mail)
    expect created.status() == 201 and created.body == mail
    expect pat.post("/firms", `{"id":"post","name":"Post"}`).json_at("contract_months") == "null"
    kill()
    start([])
    expect pat.get("/firms/mail").json_at("contract_months") == months
    expect pat.get("/firms").json_at("items.0.contract_months") == months
    expect pat.get("/firms").json_at("items.1.contract_months") == "null"
  })
}

test "a PATCH keeps what it leaves out" {
  with_server(() => {
    pat = hire("pat", "procurement")
    scenes.add_firms(pat, ["acme"])
    for (body, name, months) in [
      (`{"contract_months":3}`, "acme", "3"),
      (`{"name":"Acme"}`, "Acme", "3"),
      (`{"name":"Acme Ltd","contract_months":36}`, "Acme Ltd", "36"),
      (`{"contract_months":null}`, "Acme Ltd", "null"),
    ] {
      for reply in [pat.patch("/firms/acme", body), pat.get("/firms/acme")] {
        expect reply.status() == 200 and reply.text_at("id") == "acme"
        expect reply.text_at("name") == name and reply.json_at("contract_months") == months
      }
    }
  })
}

test "a request with a contract interval saves nothing if it's refused" {
  with_server(() => {
    (pat, rita) = (hire("pat", "procurement"), hire("rita", "risk_officer"))
    scenes.add_firms(pat, ["acme", "host"])
    before = pat.get("/firms").body
    for months in ["0", "37", "-1", "2.5", `"3"`, "true", "[3]"] {
      field = `"contract_months":` + months + "}"
      expect pat.post("/firms", `{"id":"mail","name":"Mail",` + field).status() == 400
      expect pat.patch("/firms/acme", `{"name":"Acme",` + field).status() == 400
    }

    for body in [`{}`, `{"name":null}`, `{"name":null,"contract_months":3}`] {
      refusal = pat.patch("/firms/acme", body)
      expect refusal.status() == 400 and refusal.text_at("field") == "name"
    }

    expect rita.patch("/firms/acme", `{"contract_months":3}`).status() == 403
    expect pat.patch("/firms/ghost", `{"contract_months":3}`).status() == 404
    expect outcome(pat.patch("/firms/acme", `{"name":"host","contract_months":3}`)) == "name_taken"
    expect pat.get("/firms").body == before
  })
}

test "a firm with an overdue review can't be removed, even with no links" {
  with_server(() => {
    pat = hire("pat", "procurement")
    scenes.add_firms(pat, ["acme"])
    scenes.add_service(pat, "payments", "critical", ["acme"])
    scenarios.wait(15 * scenarios.day)
    expect pat.delete("/services/payments").status() == 204
    expect pat.delete("/firms/acme").text_at("error") == "review_overdue"
  })
}

test "a firm can be removed only if no service has ever relied on it" {
  with_server(() => {
    pat = hire("pat", "procurement")
    scenes.add_firms(pat, ["acme", "cloud", "a", "b"])
    scenes.add_service(pat, "payments", "critical", ["acme"])
    scenes.link(pat, ["acme", "cloud"])
    expect pat.delete("/firms/cloud").text_at("error") == "linked"
    expect pat.delete("/firms/acme/subcontractors/cloud").status() == 204
    if each(false, true) {
      kill()
      start([])
    }

    refusal = pat.delete("/firms/cloud")
    expect refusal.status() == 409 and refusal.text_at("error") == "was_relied_on"

    scenes.link(pat, ["a", "b"])
    expect pat.delete("/firms/a/subcontractors/b").status() == 204
    expect pat.delete("/firms/b").status() == 204
  })
}

test "each service that relies on a firm is listed once, with its shortest chain" {
  with_server(() => {
    pat = hire("pat", "procurement")
    scenes.add_firms(pat, ["a", "b", "cloud", "print"])
    scenes.link(pat, ["a", "b", "cloud", "a"])
    scenes.add_service(pat, "cards", "high", ["a", "b"])
    scenes.add_service(pat, "letters", "low", ["print"])
    scenes.add_service(pat, "loans", "low", ["a"])
    expect pat.get("/firms/cloud/dependents").json_at("items")
      == `[{"service":"cards","criticality":"high","chain":["b","cloud"]},`
        + `{"service":"loans","criticality":"low","chain":["a","b","cloud"]}]`
    expect pat.get("/firms/ghost/dependents").status() == 404
  })
}
