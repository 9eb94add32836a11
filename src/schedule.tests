import server/saved_state
import server/scenarios
import ./scenes { add_firms, add_service, hire, log_event, restart_after_other_policy, with_server }
import ./state { database }

with scenarios

test "a release with a stricter policy on sharing brings reviews forward as soon as it starts" {
  with_server(() => {
    (pat, rita) = (hire("pat", "procurement"), hire("rita", "risk_officer"))
    add_firms(pat, ["cloud"])
    for id in ["cards", "loans", "post"] { add_service(pat, id, "medium", ["cloud"]) }
    _ = log_event(rita, "/firms/cloud/reviews", "2026-06-01")

    // To that release, three services weren't many.
    restart_after_other_policy("cloud", :medium, 3)
    expect rita.get("/firms/cloud").text_at("reliance.tier") == "high"
    expect rita.get("/deadlines").text_at("items.0.due_on") == "2027-06-01"
  })
}

test "a start repairs nothing if the stored tiers are right" {
  with_server(() => {
    pat = hire("pat", "procurement")
    add_firms(pat, ["cloud", "spare"])
    add_service(pat, "cards", "medium", ["cloud"])
    scenarios.start([])
    scenarios.kill()
    with saved_state.Store = database.open_in("data") { expect database.state().repairs == 0 }
  })
}
