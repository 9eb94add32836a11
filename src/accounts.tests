import tasks
import server/scenarios { anonymous, kill, start }
import ./scenes { add_person, hire, signed_in, try_log_in, with_server }

with scenarios

test "only an admin manages staff, and only procurement records a firm" {
  with_server(() => {
    (ada, pat, rita) = (signed_in("ada"), hire("pat", "procurement"), hire("rita", "risk_officer"))
    expect ada.get("/staff").text_at("staff.2.role") == "risk_officer"
    expect add_person(anonymous(), "eve", "admin").status() == 401
    for person in [pat, rita] {
      expect add_person(person, "eve", "procurement").status() == 403
      expect person.get("/staff").status() == 403
    }

    for person in [ada, rita] {
      expect person.post("/firms", `{"id":"acme","name":"Acme"}`).status() == 403
    }
  })
}

test "someone who has left is shut out" {
  with_server(() => {
    (ada, pat) = (signed_in("ada"), hire("pat", "procurement"))
    expect ada.delete("/staff/{ada.get("/staff").text_at("staff.1.id")}").status() == 204
    expect pat.post("/firms", `{"id":"acme","name":"Acme"}`).status() == 401
    expect try_log_in("pat", "pat password").status() == 403
    expect ada.delete("/staff/nobody").status() == 404
  })
}

test "logging out ends just that session, and that outlasts a restart" {
  with_server(() => {
    (first, second) = (hire("pat", "procurement"), signed_in("pat"))
    expect first.post("/logout", "").status() == 204
    if each(false, true) {
      kill()
      start([])
    }

    expect first.get("/firms").status() == 401 and second.get("/firms").status() == 200
  })
}

test "a person replaces the password that the admin gave them" {
  with_server(() => {
    pat = hire("pat", "procurement")
    change = `{"old_password":"pat password","new_password":"only pat knows"}`
    expect pat.post("/password", change).status() == 200
    expect try_log_in("pat", "pat password").status() == 401
    expect try_log_in("pat", "only pat knows").status() == 200
  })
}

test "an admin can be disabled, but one is always left" {
  with_server(() => {
    admins = [signed_in("ada"), hire("al", "admin")]
    staff = admins[0].get("/staff")
    ids = [staff.text_at("staff.0.id"), staff.text_at("staff.1.id")]
    expect admins[0].delete("/staff/{ids[0]}").status() == 403
    statuses = simulate(
      only: [],
      () => tasks.map_index(2, i => admins[i].delete("/staff/{ids[1 - i]}").status()),
    )
    expect statuses.count(status => status == 204) == 1
    expect admins.count(admin => admin.get("/staff").status() == 200) == 1
  })
}
