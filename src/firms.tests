import sim
import unicode
import server/scenarios { TestClient, kill, start }
import ./scenes { hire, with_server }

with scenarios

test "a firm is recorded once, however its name is typed" {
  with_server(() => {
    pat = hire("pat", "procurement")
    expect pat.post("/firms", `{"id":"acme","name":"Acme"}`).status() == 201
    kill()
    start([])
    expect pat.post("/firms", `{"id":"acme","name":"Other"}`).text_at("error") == "id_taken"
    expect pat.post("/firms", `{"id":"other","name":" ACME"}`).text_at("error") == "name_taken"
    expect pat.post("/firms", `{"id":"Not an id","name":"Other"}`).status() == 400
    expect pat.post("/firms", `{"id":"other","name":" "}`).status() == 400
  })
}

test "a firm's id has up to 40 letters" {
  with_server(() => {
    pat = hire("pat", "procurement")
    for (letters, status) in [(41, 400), (40, 201)] {
      firm = json.object().put("id", "a".repeat(letters)).put("name", "Acme")
      expect pat.post("/firms", firm.finish()).status() == status
    }
  })
}

test "a firm is renamed, but not to another's name" {
  with_server(() => {
    pat = hire("pat", "procurement")
    scenes.add_firms(pat, ["acme", "cloud"])
    expect pat.patch("/firms/acme", `{"name":"Acme Ltd"}`).status() == 200
    expect pat.get("/firms/acme").text_at("name") == "Acme Ltd"
    expect pat.patch("/firms/cloud", `{"name":"acme ltd"}`).text_at("error") == "name_taken"
    expect pat.patch("/firms/ghost", `{"name":"Ghost"}`).status() == 404
  })
}

test "a firm is recorded with or without a contract interval" {
  with_server(() => {
    pat = hire("pat", "procurement")
    months = each("1", "36", "null")
    mail = `{"id":"mail","name":"Mail","contract_months":` + months + "}"
    created = pat.post("/firms", mail)
    expect created.status() == 201 and created.body == mail
    expect pat.post("/firms", `{"id":"post","name":"Post"}`).json_at("contract_months") == "null"
    kill()
    start([])
    expect pat.get("/firms/mail").json_at("contract_months") == months
    expect pat.get("/firms").json_at("items.0.contract_months") == months
    expect pat.get("/firms").json_at("items.1.contract_months") == "null"
  })
}

test "a PATCH keeps what it leaves out" {
  with_server(() => {
    pat = hire("pat", "procurement")
    scenes.add_firms(pat, ["acme"])
    for (body, name, months) in [
      (`{"contract_months":3}`, "acme", "3"),
      (`{"name":"Acme"}`, "Acme", "3"),
      (`{"name":"Acme Ltd","contract_months":36}`, "Acme Ltd", "36"),
      (`{"contract_months":null}`, "Acme Ltd", "null"),
    ] {
      for reply in [pat.patch("/firms/acme", body), pat.get("/firms/acme")] {
        expect reply.status() == 200 and reply.text_at("id") == "acme"
        expect reply.text_at("name") == name and reply.json_at("contract_months") == months
      }
    }
  })
}

test "a request with a contract interval saves nothing if it's refused" {
  with_server(() => {
    (pat, rita) = (hire("pat", "procurement"), hire("rita", "risk_officer"))
    scenes.add_firms(pat, ["acme", "host"])
    before = pat.get("/firms").body
    for months in ["0", "37", "-1", "2.5", `"3"`, "true", "[3]"] {
      field = `"contract_months":` + months + "}"
      expect pat.post("/firms", `{"id":"mail","name":"Mail",` + field).status() == 400
      expect pat.patch("/firms/acme", `{"name":"Acme",` + field).status() == 400
    }

    for body in [`{}`, `{"name":null}`, `{"name":null,"contract_months":3}`] {
      refusal = pat.patch("/firms/acme", body)
      expect refusal.status() == 400 and refusal.text_at("field") == "name"
    }

    expect rita.patch("/firms/acme", `{"contract_months":3}`).status() == 403
    expect pat.patch("/firms/ghost", `{"contract_months":3}`).status() == 404
    expect outcome(pat.patch("/firms/acme", `{"name":"host","contract_months":3}`)) == "name_taken"
    expect pat.get("/firms").body == before
  })
}

test "no firm or service is given a name that's only zero-width spaces" {
  with_server(() => {
    pat = hire("pat", "procurement")
    scenes.add_firms(pat, ["acme"])
    scenes.add_service(pat, "payments", "low", [])
    for name in ["\u{200b}", "\u{feff} \u{2060}"] {
      renamed = json.object().put("name", name).finish()
      firm = json.object().put("id", "new").put("name", name).finish()
      service = json.object().put("id", "new").put("name", name).put("criticality", "low").finish()
      expect pat.post("/firms", firm).status() == 400
      expect pat.post("/services", service).status() == 400
      expect pat.patch("/firms/acme", renamed).status() == 400
      expect pat.patch("/services/payments", renamed).status() == 400
    }
  })
}

// Runs the scene with a firm and a service named "Cloud Hosting", and one more of each.
fn with_cloud_hosting(scene: fn(TestClient)) {
  with_server(() => {
    pat = hire("pat", "procurement")
    expect record_both(pat, "cloud", "Cloud Hosting") == ["201", "201"]
    expect record_both(pat, "other", "Other") == ["201", "201"]
    scene(pat)
  })
}

fn outcome(reply: scenarios.Reply) -> Text {
  match reply.status() {
    400 => "bad {reply.text_at("field")}"
    409 => reply.text_at("error")
    else => "{reply.status()}"
  }
}

fn post_both(buyer: TestClient, id: Str, name: Str) -> List<scenarios.Reply> {
  firm = json.object().put("id", id).put("name", name).finish()
  service = json.object().put("id", id).put("name", name).put("criticality", "low").finish()
  [buyer.post("/firms", firm), buyer.post("/services", service)]
}

fn record_both(buyer: TestClient, id: Str, name: Str) -> List<Text> {
  post_both(buyer, id, name).map(outcome)
}

fn rename_both(buyer: TestClient, id: Str, name: Str) -> List<Text> {
  change = json.object().put("name", name).finish()
  ["firms", "services"].map(kind => outcome(buyer.patch("/{kind}/{id}", change)))
}

fn expect_refused(buyer: TestClient, name: Str, refusal: Str) {
  for found in record_both(buyer, "new", name) + rename_both(buyer, "other", name) {
    expect found == refusal
  }
}

test "a name has up to 200 characters, however many bytes they take" {
  with_cloud_hosting(pat => {
    expect record_both(pat, "longest", "\u{e9}".repeat(200)) == ["201", "201"]

    too_long = "\u{e9}".repeat(201)
    expect_refused(pat, too_long, "bad name")
    for refusal in post_both(pat, "new", too_long) {
      expect refusal.text_at("message") == "name: must be 1 to 200 characters"
    }
  })
}

test "a firm may have a service's name, and a service a firm's" {
  scenes.with_bank((pat, _) => {
    expect pat.post("/services", `{"id":"new","name":"WAGES","criticality":"low"}`).status() == 201
    expect pat.post("/firms", `{"id":"new","name":"payroll"}`).status() == 201
  })
}

test "a name that only looks like another's is taken" {
  with_cloud_hosting(pat => {
    for name in ["Cloud  Hosting", "Cloud\u{a0}Hosting", "Cloud Hosting\u{200b}"] {
      expect_refused(pat, name, "name_taken")
    }

    expect_refused(pat, "Cloud\nHosting", "bad name")
    expect record_both(pat, "new", "CloudHosting") == ["201", "201"]
    expect rename_both(pat, "cloud", "Cloud  Hosting") == ["200", "200"]
    for kind in ["firms", "services"] {
      expect pat.get("/{kind}/cloud").text_at("name") == "Cloud  Hosting"
    }
  })
}

test "a name is taken whichever of I, i, ı and İ it's written with" {
  with_cloud_hosting(pat => {
    for at, (name, others) in [
      ("Yapı Kredi", "YAPI KREDI,YAPI KREDİ"),
      ("İpek", "ipek,i\u{307}pek"),
      ("Kart Basım", "KART BASIM"),
      ("Straße", "STRASSE"),
      ("Société", "SOCİÉTÉ"),
    ] {
      expect record_both(pat, "n{at}", name) == ["201", "201"]
      for other in others.split(',') { expect_refused(pat, other, "name_taken") }
    }

    expect record_both(pat, "new", "Societe") == ["201", "201"]
  })
}

const invisibles = "\u{ad}\u{200b}\u{200c}\u{200d}\u{2060}\u{feff}"

// This is all of Unicode's white space, other than control characters.
const spaces = " \u{a0}\u{1680}\u{2000}\u{2001}\u{2002}\u{2003}\u{2004}\u{2005}\u{2006}\u{2007}"
  + "\u{2008}\u{2009}\u{200a}\u{2028}\u{2029}\u{202f}\u{205f}\u{3000}"

// Draws up to three of these characters.
fn some_of(choices: Str) -> Text {
  var drawn = ""
  for _ in 0..Sim.below(4) { drawn.push_char(sim.one_of(choices.char_list())) }
  drawn
}

// Draws a name that a person would read as these words.
fn spelling_of(words: [Str]) -> Text {
  var name = some_of(spaces + invisibles)
  for at, word in words {
    if at > 0 { name.push_char(sim.one_of(spaces.char_list())) }
    for letter in word.chars {
      name.add(some_of(invisibles))
      name.push_char(sim.one_of([letter, unicode.upper_char(letter)]))
    }

    name.add(some_of(spaces + invisibles))
  }

  name
}

test "a name is taken exactly when it reads as the same words" (_seed: sim.Seed) {
  with_cloud_hosting(pat => {
    expect_refused(pat, spelling_of(["cloud", "hosting"]), "name_taken")
    expect rename_both(pat, "cloud", spelling_of(["cloud", "hosting"])) == ["200", "200"]
    expect_refused(pat, "Cloud Hosting", "name_taken")
    expect record_both(pat, "joined", spelling_of(["cloudhosting"])) == ["201", "201"]
    expect record_both(pat, "split", spelling_of(["cloud", "host", "ing"])) == ["201", "201"]
  })
}

test "an invisible character doesn't part a letter from its accent" {
  with_cloud_hosting(pat => {
    expect record_both(pat, "cafe", "Caf\u{e9}") == ["201", "201"]
    expect_refused(pat, "CAFE\u{200d}\u{301}", "name_taken")
  })
}

// Sends the text as each kind of summary and as a withdrawal's reason, and returns the outcomes.
fn log_everywhere(buyer: TestClient, text: Str) -> List<Text> {
  rita = hire("rita", "risk_officer")
  scenes.link(buyer, ["other", "cloud"])
  outage = scenes.log_major(rita, "cloud", "2027-03-01")
  (date, sent) = (json.quote("2027-03-01"), json.quote(text))
  [
    ("other/assessments", `{"date":DATE,"incident":"ENTRY","summary":TEXT}`),
    ("other/reviews", `{"date":DATE,"summary":TEXT}`),
    ("other/incidents", `{"date":DATE,"summary":TEXT}`),
    ("other/audit-reports", `{"from":DATE,"to":DATE,"summary":TEXT}`),
    ("cloud/log/ENTRY/withdrawal", `{"reason":TEXT}`),
  ].map(((path, form)) => {
    body = form.replace("DATE", date).replace("ENTRY", outage).replace("TEXT", sent)
    outcome(rita.post("/firms/{path}".replace("ENTRY", outage), body))
  })
}

const all_logged: List<Text> = ["201", "201", "201", "201", "200"]

const all_refused: List<Text> = [
  "bad summary", "bad summary", "bad summary", "bad summary", "bad reason",
]

test "a summary or a reason has up to 2,000 characters, however many bytes they take" {
  with_cloud_hosting(pat => {
    (size, outcomes) = each((2_000, all_logged), (2_001, all_refused))
    expect log_everywhere(pat, "\u{e9}".repeat(size)) == outcomes
  })
}

test "a soft hyphen alone is no name, summary or reason" {
  with_cloud_hosting(pat => {
    text = each("\u{ad}", " \u{ad} ")
    expect_refused(pat, text, "bad name")
    expect log_everywhere(pat, text) == all_refused
    expect record_both(pat, "acme", "Ac\u{ad}me") == ["201", "201"]
  })
}

test "a name, a summary or a reason is refused exactly when none of it shows" (_seed: sim.Seed) {
  with_cloud_hosting(pat => {
    (start, end) = (some_of(invisibles) + some_of(spaces), some_of(invisibles))
    if each(false, true) {
      expect record_both(pat, "new", "{start}x{end}") == ["201", "201"]
      expect log_everywhere(pat, "{start}x\n{end}") == all_logged
    } else {
      expect_refused(pat, "{start}{end}", "bad name")
      expect log_everywhere(pat, "{start}\n{end}") == all_refused
    }
  })
}

test "no name may have a control character" {
  with_cloud_hosting(pat => {
    for byte in 0..=0x9f {
      if byte < 0x20 or byte >= 0x7f { expect_refused(pat, "Acme{Char(u8(byte))}", "bad name") }
    }
  })
}

test "a firm with an overdue review can't be removed, even with no links" {
  with_server(() => {
    pat = hire("pat", "procurement")
    scenes.add_firms(pat, ["acme"])
    scenes.add_service(pat, "payments", "critical", ["acme"])
    scenarios.wait(15 * scenarios.day)
    expect pat.delete("/services/payments").status() == 204
    expect pat.delete("/firms/acme").text_at("error") == "review_overdue"
  })
}

test "a firm can be removed only if no service has ever relied on it" {
  with_server(() => {
    pat = hire("pat", "procurement")
    scenes.add_firms(pat, ["acme", "cloud", "a", "b"])
    scenes.add_service(pat, "payments", "critical", ["acme"])
    scenes.link(pat, ["acme", "cloud"])
    expect pat.delete("/firms/cloud").text_at("error") == "linked"
    expect pat.delete("/firms/acme/subcontractors/cloud").status() == 204
    if each(false, true) {
      kill()
      start([])
    }

    refusal = pat.delete("/firms/cloud")
    expect refusal.status() == 409 and refusal.text_at("error") == "was_relied_on"

    scenes.link(pat, ["a", "b"])
    expect pat.delete("/firms/a/subcontractors/b").status() == 204
    expect pat.delete("/firms/b").status() == 204
  })
}

test "each service that relies on a firm is listed once, with its shortest chain" {
  with_server(() => {
    pat = hire("pat", "procurement")
    scenes.add_firms(pat, ["a", "b", "cloud", "print"])
    scenes.link(pat, ["a", "b", "cloud", "a"])
    scenes.add_service(pat, "cards", "high", ["a", "b"])
    scenes.add_service(pat, "letters", "low", ["print"])
    scenes.add_service(pat, "loans", "low", ["a"])
    expect pat.get("/firms/cloud/dependents").json_at("items")
      == `[{"service":"cards","criticality":"high","chain":["b","cloud"]},`
        + `{"service":"loans","criticality":"low","chain":["a","b","cloud"]}]`
    expect pat.get("/firms/ghost/dependents").status() == 404
  })
}
