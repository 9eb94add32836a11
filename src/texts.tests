import json
import sim
import server/scenarios { TestClient }
import ./scenes { hire, outcome, with_server }

with scenarios

// These are the four ways to write an i, letters that hold one, and accents that may follow it.
const pieces = "IiıİíÍịỊïﬁjeß\u{307}\u{301}\u{323}\u{328}\u{345}\u{ad} ".char_list()

type Piece = Int where 0 <= it < pieces.size
type Pieces = List<Piece> where it.size <= 4

fn spell(drawn: [Piece]) -> Text { drawn.map(at => "{pieces[at]}").join("") }

test "I, i, ı and İ are one letter, whatever is beside them" (before: Pieces, after: Pieces) {
  (start, end) = (spell(before), spell(after))
  for letter in "Iıİ".chars {
    expect name_key("{start}{letter}{end}") == name_key("{start}i{end}")
  }

  for letter in "íịïl".chars {
    expect name_key("{start}{letter}{end}") != name_key("{start}i{end}")
  }
}

test "names that are the same by Unicode's default rules are the same name" (drawn: Pieces) {
  name = spell(drawn).replace("\u{ad}", "")
  expect name_key(unicode.name_key(name)) == name_key(name)
}

test "every letter is the same in upper and lower case" {
  for code in 0..0x2_0000 {  // No letter after these has a case.
    letter = Char.of(u32(code)) else continue
    if not (unicode.is_upper(letter) or unicode.is_lower(letter)) { continue }
    expect name_key(unicode.upper("{letter}")) == name_key("{letter}")
    expect name_key(unicode.lower("{letter}")) == name_key("{letter}")
  }
}

test "a dot above any other letter counts" {
  expect name_key("iż") != name_key("iz") and name_key("iė") != name_key("ie")
}

test "a firm's id has up to 40 letters" {
  with_server(() => {
    pat = hire("pat", "procurement")
    for (letters, status) in [(41, 400), (40, 201)] {
      firm = json.object().put("id", "a".repeat(letters)).put("name", "Acme")
      expect pat.post("/firms", firm.finish()).status() == status
    }
  })
}

// Runs the scene with a firm and a service named "Cloud Hosting", and one more of each.
fn with_cloud_hosting(scene: fn(TestClient)) {
  with_server(() => {
    pat = hire("pat", "procurement")
    expect record_both(pat, "cloud", "Cloud Hosting") == ["201", "201"]
    expect record_both(pat, "other", "Other") == ["201", "201"]
    scene(pat)
  })
}

fn post_both(buyer: TestClient, id: Str, name: Str) -> List<scenarios.Reply> {
  firm = json.object().put("id", id).put("name", name).finish()
  service = json.object().put("id", id).put("name", name).put("criticality", "low").finish()
  [buyer.post("/firms", firm), buyer.post("/services", service)]
}

fn record_both(buyer: TestClient, id: Str, name: Str) -> List<Text> {
  post_both(buyer, id, name).map(outcome)
}

fn rename_both(buyer: TestClient, id: Str, name: Str) -> List<Text> {
  change = json.object().put("name", name).finish()
  ["firms", "services"].map(kind => outcome(buyer.patch("/{kind}/{id}", change)))
}

fn expect_refused(buyer: TestClient, name: Str, refusal: Str) {
  for found in record_both(buyer, "new", name) + rename_both(buyer, "other", name) {
    expect found == refusal
  }
}

test "a name has up to 200 characters, however many bytes they take" {
  with_cloud_hosting(pat => {
    expect record_both(pat, "longest", "\u{e9}".repeat(200)) == ["201", "201"]

    too_long = "\u{e9}".repeat(201)
    expect_refused(pat, too_long, "bad name")
    for refusal in post_both(pat, "new", too_long) {
      expect refusal.text_at("message") == "name: must be 1 to 200 characters"
    }
  })
}

test "a firm may have a service's name, and a service a firm's" {
  scenes.with_bank((pat, _) => {
    expect pat.post("/services", `{"id":"new","name":"WAGES","criticality":"low"}`).status() == 201
    expect pat.post("/firms", `{"id":"new","name":"payroll"}`).status() == 201
  })
}

test "a name that only looks like another's is taken" {
  with_cloud_hosting(pat => {
    for name in ["Cloud  Hosting", "Cloud\u{a0}Hosting", "Cloud Hosting\u{200b}"] {
      expect_refused(pat, name, "name_taken")
    }

    expect_refused(pat, "Cloud\nHosting", "bad name")
    expect record_both(pat, "new", "CloudHosting") == ["201", "201"]
    expect rename_both(pat, "cloud", "Cloud  Hosting") == ["200", "200"]
    for kind in ["firms", "services"] {
      expect pat.get("/{kind}/cloud").text_at("name") == "Cloud  Hosting"
    }
  })
}

test "a name is taken whichever of I, i, ı and İ it's written with" {
  with_cloud_hosting(pat => {
    for at, (name, others) in [
      ("Yapı Kredi", "YAPI KREDI,YAPI KREDİ"),
      ("İpek", "ipek,i\u{307}pek"),
      ("Kart Basım", "KART BASIM"),
      ("Straße", "STRASSE"),
      ("Société", "SOCİÉTÉ"),
    ] {
      expect record_both(pat, "n{at}", name) == ["201", "201"]
      for other in others.split(',') { expect_refused(pat, other, "name_taken") }
    }

    expect record_both(pat, "new", "Societe") == ["201", "201"]
  })
}

const invisibles = "\u{ad}\u{200b}\u{200c}\u{200d}\u{2060}\u{feff}"

// This is all of Unicode's white space, other than control characters.
const spaces = " \u{a0}\u{1680}\u{2000}\u{2001}\u{2002}\u{2003}\u{2004}\u{2005}\u{2006}\u{2007}"
  + "\u{2008}\u{2009}\u{200a}\u{2028}\u{2029}\u{202f}\u{205f}\u{3000}"

// Draws up to three of these characters.
fn some_of(choices: Str) -> Text {
  var drawn = ""
  for _ in 0..Sim.below(4) { drawn.push_char(sim.one_of(choices.char_list())) }
  drawn
}

// Draws a name that a person would read as these words.
fn spelling_of(words: [Str]) -> Text {
  var name = some_of(spaces + invisibles)
  for at, word in words {
    if at > 0 { name.push_char(sim.one_of(spaces.char_list())) }
    for letter in word.chars {
      name.add(some_of(invisibles))
      name.push_char(sim.one_of([letter, unicode.upper_char(letter)]))
    }

    name.add(some_of(spaces + invisibles))
  }

  name
}

test "a name is taken exactly when it reads as the same words" (_seed: sim.Seed) {
  with_cloud_hosting(pat => {
    expect_refused(pat, spelling_of(["cloud", "hosting"]), "name_taken")
    expect rename_both(pat, "cloud", spelling_of(["cloud", "hosting"])) == ["200", "200"]
    expect_refused(pat, "Cloud Hosting", "name_taken")
    expect record_both(pat, "joined", spelling_of(["cloudhosting"])) == ["201", "201"]
    expect record_both(pat, "split", spelling_of(["cloud", "host", "ing"])) == ["201", "201"]
  })
}

test "an invisible character doesn't part a letter from its accent" {
  with_cloud_hosting(pat => {
    expect record_both(pat, "cafe", "Caf\u{e9}") == ["201", "201"]
    expect_refused(pat, "CAFE\u{200d}\u{301}", "name_taken")
  })
}

// Sends the text as each kind of summary and as a withdrawal's reason, and returns the outcomes.
fn log_everywhere(buyer: TestClient, text: Str) -> List<Text> {
  rita = hire("rita", "risk_officer")
  scenes.link(buyer, ["other", "cloud"])
  outage = scenes.log_major(rita, "cloud", "2027-03-01")
  (date, sent) = (json.quote("2027-03-01"), json.quote(text))
  [
    ("other/assessments", `{"date":DATE,"incident":"ENTRY","summary":TEXT}`),
    ("other/reviews", `{"date":DATE,"summary":TEXT}`),
    ("other/incidents", `{"date":DATE,"summary":TEXT}`),
    ("other/audit-reports", `{"from":DATE,"to":DATE,"summary":TEXT}`),
    ("cloud/log/ENTRY/withdrawal", `{"reason":TEXT}`),
  ].map(((path, form)) => {
    body = form.replace("DATE", date).replace("ENTRY", outage).replace("TEXT", sent)
    outcome(rita.post("/firms/{path}".replace("ENTRY", outage), body))
  })
}

const all_logged: List<Text> = ["201", "201", "201", "201", "200"]

const all_refused: List<Text> = [
  "bad summary", "bad summary", "bad summary", "bad summary", "bad reason",
]

test "a summary or a reason has up to 2,000 characters, however many bytes they take" {
  with_cloud_hosting(pat => {
    (size, outcomes) = each((2_000, all_logged), (2_001, all_refused))
    expect log_everywhere(pat, "\u{e9}".repeat(size)) == outcomes
  })
}

test "a soft hyphen or a zero-width space alone is no name, summary or reason" {
  with_cloud_hosting(pat => {
    text = each("\u{ad}", " \u{ad} ", "\u{200b}", "\u{feff} \u{2060}")
    expect_refused(pat, text, "bad name")
    expect log_everywhere(pat, text) == all_refused
    expect record_both(pat, "acme", "Ac\u{ad}me") == ["201", "201"]
  })
}

test "a name, a summary or a reason is refused exactly when none of it shows" (_seed: sim.Seed) {
  with_cloud_hosting(pat => {
    (start, end) = (some_of(invisibles) + some_of(spaces), some_of(invisibles))
    if each(false, true) {
      expect record_both(pat, "new", "{start}x{end}") == ["201", "201"]
      expect log_everywhere(pat, "{start}x\n{end}") == all_logged
    } else {
      expect_refused(pat, "{start}{end}", "bad name")
      expect log_everywhere(pat, "{start}\n{end}") == all_refused
    }
  })
}

test "no name may have a control character" {
  with_cloud_hosting(pat => {
    for byte in 0..=0x9f {
      if byte < 0x20 or byte >= 0x7f { expect_refused(pat, "Acme{Char(u8(byte))}", "bad name") }
    }
  })
}
