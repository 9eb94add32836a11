// These tests run the real server on a simulated network, disk and clock.
import server/scenarios { TestClient, anonymous, as_user, kill, start }

fn with_server(scene: fn()) { scenarios.run(main, scene) }

fn sign_up(name: Str) -> TestClient {
  as_user(name).with_login(anonymous().post("/join", "name={name}&password={name}+password", :form))
}

test "a firm is recorded once, however its name is typed" with scenarios {
  with_server(() => {
    pat = sign_up("pat")
    expect pat.post("/firms", `{"id":"acme","name":"Acme"}`).status() == 201
    kill()
    start([])
    expect pat.post("/firms", `{"id":"acme","name":"Other"}`).text_at("error") == "id_taken"
    expect pat.post("/firms", `{"id":"other","name":" ACME"}`).text_at("error") == "name_taken"
    expect pat.post("/firms", `{"id":"Not an id","name":"Other"}`).status() == 400
    expect pat.post("/firms", `{"id":"other","name":" "}`).status() == 400
  })
}
