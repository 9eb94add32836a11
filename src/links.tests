import tasks
import server/scenarios
import ./scenes { add_firms, add_service, hire, link, with_server }

with scenarios

test "links are added and removed one at a time" {
  with_server(() => {
    pat = hire("pat", "procurement")
    add_firms(pat, ["acme", "cloud"])
    add_service(pat, "payments", "critical", ["acme", "cloud", "acme"])
    link(pat, ["acme", "cloud", "acme"])
    expect pat.get("/services/payments").json_at("suppliers") == `["acme","cloud"]`
    expect pat.get("/firms/cloud").json_at("subcontractors") == `["acme"]`

    for path in ["/services/payments/suppliers/acme", "/firms/cloud/subcontractors/acme"] {
      expect pat.delete(path).status() == 204
      expect pat.delete(path).status() == 404
    }

    expect pat.get("/services").json_at("items.0.suppliers") == `["cloud"]`
    expect pat.get("/firms").json_at("items.1.subcontractors") == "[]"
  })
}

test "a link needs two ends that are recorded, and different" {
  with_server(() => {
    pat = hire("pat", "procurement")
    add_firms(pat, ["acme"])
    add_service(pat, "payments", "critical", [])
    expect pat.put("/services/payments/suppliers/ghost", "").status() == 404
    expect pat.put("/services/ghost/suppliers/acme", "").status() == 404
    expect pat.put("/firms/acme/subcontractors/ghost", "").status() == 404
    expect pat.put("/firms/ghost/subcontractors/acme", "").status() == 404
    expect pat.put("/firms/acme/subcontractors/acme", "").text_at("error") == "same_firm"
  })
}

test "a firm can be removed only once it has no links" {
  with_server(() => {
    pat = hire("pat", "procurement")
    add_firms(pat, ["acme", "cloud", "print"])
    add_service(pat, "payments", "critical", ["print"])
    link(pat, ["acme", "cloud"])
    for id in ["acme", "cloud", "print"] {
      expect pat.delete("/firms/{id}").text_at("error") == "linked"
    }

    expect pat.delete("/services/payments").status() == 204
    expect pat.delete("/firms/print").text_at("error") == "was_relied_on"
    expect pat.delete("/firms/acme/subcontractors/cloud").status() == 204
    expect pat.delete("/firms/acme").status() == 204
    expect pat.get("/firms/acme").status() == 404
  })
}

test "when one person links a firm as another removes it, just one of them succeeds" {
  with_server(() => {
    (pat, paul) = (hire("pat", "procurement"), hire("paul", "procurement"))
    add_firms(pat, ["acme", "cloud"])
    statuses = simulate(only: [], () => tasks.map_index(2, i => {
      reply = if i == 0 {
        pat.put("/firms/acme/subcontractors/cloud", "")
      } else {
        paul.delete("/firms/cloud")
      }

      reply.status()
    }))

    expect statuses == [204, 409] or statuses == [404, 204]
  })
}
