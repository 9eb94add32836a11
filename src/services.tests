import server/scenarios
import ./scenes { hire, with_server }

with scenarios

const payments = `{"id":"payments","name":"Payments","criticality":"critical"}`

test "a service is recorded, changed and retired" {
  with_server(() => {
    pat = hire("pat", "procurement")
    expect pat.post("/services", payments).status() == 201
    expect pat.patch("/services/payments", `{"criticality":"low"}`).status() == 200
    expect pat.get("/services/payments").text_at("criticality") == "low"
    expect pat.get("/services/payments").text_at("name") == "Payments"
    expect pat.patch("/services/payments", `{"criticality":"urgent"}`).status() == 400
    expect pat.delete("/services/payments").status() == 204
    expect pat.get("/services/payments").status() == 404
    expect pat.delete("/services/payments").status() == 404
  })
}

test "a PATCH of a service may be empty, but no PATCH has a null criticality or an unknown field" {
  scenes.with_bank((pat, _) => {
    before = pat.get("/services/payroll").body
    expect pat.patch("/services/payroll", `{}`).status() == 200
    cleared = pat.patch("/services/payroll", `{"name":"Pay","criticality":null}`)
    expect cleared.status() == 400 and cleared.text_at("field") == "criticality"
    for path in ["/services/payroll", "/firms/wages"] {
      refusal = pat.patch(path, `{"other":1}`)
      expect refusal.status() == 400 and refusal.text_at("error") == "unknown_name"
    }

    expect pat.get("/services/payroll").body == before
  })
}

test "a service can't be recorded twice, which would count it twice" {
  with_server(() => {
    pat = hire("pat", "procurement")
    expect pat.post("/services", payments).status() == 201
    expect pat.post("/services", payments).text_at("error") == "id_taken"
    other = `{"id":"other","name":"payments","criticality":"low"}`
    expect pat.post("/services", other).text_at("error") == "name_taken"
    expect pat.post("/services", other.replace("payments", "Other")).status() == 201
    expect pat.patch("/services/other", `{"name":"PAYMENTS"}`).text_at("error") == "name_taken"
  })
}

test "services are listed in pages" {
  with_server(() => {
    pat = hire("pat", "procurement")
    for id in ["c", "a", "b"] {
      service = json.object().put("id", id).put("name", id).put("criticality", "low")
      expect pat.post("/services", service.finish()).status() == 201
    }

    first = pat.get("/services?limit=2")
    expect first.int_at("items.size") == 2 and first.text_at("items.0.id") == "a"
    last = pat.get("/services?limit=2&cursor={first.text_at("next")}")
    expect last.text_at("items.0.id") == "c" and last.json_at("next") == "null"
  })
}
