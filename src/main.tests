// Tests of the whole server: against a model, under faults, and with every route and caller.
import json
import tasks
import time { Date }
import server/scenarios { Reply, TestClient, day, kill, start, wait }
import ./model { Bank, Logged, PastTier, later_by, tier_names }
import ./scenes { add_firms, add_service, hire, link, log_event, signed_in, with_server }

with scenarios

// There are four services and four firms, so that random steps often meet.
type Number = Int where 0 <= it < 4
type Days = Int where 0 <= it <= 400

type Step =
  | set_criticality(service: Number, tier: Number)
  | retire(service: Number)
  | toggle_supplier(service: Number, firm: Number)
  | toggle_subcontractor(user: Number, firm: Number)
  | log(firm: Number, is_review: Bool, days_ago: Days)
  | withdraw(nth: Number)
  | pass(Days)
  | crash

type Steps = List<Step> where it.size <= 24

fn toggle(buyer: TestClient, edit links: Set<(Int, Int)>, pair: (Int, Int), path: Str) {
  method = if links.add(pair) { "PUT" } else { "DELETE" }
  if method == "DELETE" { _ = links.swap_remove(pair) }
  expect buyer.call(method, path, "").status() == 204
}

fn take_step(pat: TestClient, rita: TestClient, edit bank: Bank, step: Step) {
  match step {
    :set_criticality(service, tier) => {
      if bank.criticalities.has(service) {
        change = json.object().put("criticality", tier_names[tier]).finish()
        expect pat.patch("/services/s{service}", change).status() == 200
      } else {
        add_service(pat, "s{service}", tier_names[tier], [])
      }

      bank.criticalities[service] = tier
    }
    :retire(service) => if bank.criticalities.swap_remove(service) is not none {
      expect pat.delete("/services/s{service}").status() == 204
      bank.suppliers.retain(pair => pair.0 != service)
    }
    :toggle_supplier(service, firm) => if bank.criticalities.has(service) {
      toggle(pat, edit bank.suppliers, (service, firm), "/services/s{service}/suppliers/f{firm}")
    }
    :toggle_subcontractor(user, firm) => if user != firm {
      toggle(pat, edit bank.subcontractors, (user, firm), "/firms/f{user}/subcontractors/f{firm}")
    }
    :log(firm, is_review, days_ago) => {
      date = later_by(bank.today, -days_ago)
      kind = if is_review { "reviews" } else { "incidents" }
      bank.log.push(Logged {
        id: log_event(rita, "/firms/f{firm}/{kind}", "{date}"),
        firm,
        is_review,
        date,
      })
    }
    :withdraw(nth) => if edit bank.log.get(nth) is some(entry) {
      reply = rita.post("/firms/f{entry.firm}/log/{entry.id}/withdrawal", `{"reason":"Mistake"}`)
      expect reply.status() == if entry.is_withdrawn { 409 } else { 200 }
      entry.is_withdrawn = true
    }
    :pass(days) => {
      wait(days * day)
      bank.today = later_by(bank.today, days)
    }
    :crash => {
      kill()
      start([])
    }
  }
}

fn expect_same(reader: TestClient, bank: Bank) {
  listed = reader.get("/firms")
  for firm in 0..4 {
    (reliance, deadline) = ("items.{firm}.reliance", "items.{firm}.deadline")
    if bank.tier(firm) is some(tier) {
      expect listed.text_at("{reliance}.tier") == tier_names[tier]
      expect listed.int_at("{reliance}.service_count") == bank.dependents(firm).size

      service = number_in(listed.text_at("{reliance}.service"))
      chain = json.decode<List<Text>>(listed.json_at("{reliance}.chain")).map(id => number_in(id))
      expect bank.dependents(firm)
        .all(other => bank.criticalities[other] <= bank.criticalities[service])
      expect bank.suppliers.has((service, chain[0])) and chain.last() == firm
      for i in 1..chain.size { expect bank.subcontractors.has((chain[i - 1], chain[i])) }
    } else {
      expect listed.json_at(reliance) == "null"
    }

    if bank.due(firm) is some(due) {
      expect listed.text_at("{deadline}.due_on") == "{due}"
    } else {
      expect listed.json_at(deadline) == "null"
    }
  }

  overdue = [0, 1, 2, 3]
    .filter_map(firm => (try bank.due(firm), firm))
    .filter(pair => pair.0 < bank.today)
    .sorted()
  found = reader.get("/deadlines?overdue=true")
  expect found.int_at("items.size") == overdue.size
  for at, pair in overdue { expect found.text_at("items.{at}.firm") == "f{pair.1}" }
}

fn number_in(id: Str) -> Int {
  id[1..].to_int() else panic("an id is a letter and a number")
}

// Each run starts with three services that share f3, so that a few steps can lower a tier.
const opening: List<Step> = [
  :set_criticality(0, 2),
  :set_criticality(1, 1),
  :set_criticality(2, 0),
  :toggle_supplier(0, 0),
  :toggle_supplier(1, 1),
  :toggle_supplier(2, 3),
  :toggle_subcontractor(0, 2),
  :toggle_subcontractor(2, 3),
  :toggle_subcontractor(1, 3),
  :pass(14),
]

test "the server agrees with a plain model" (steps: Steps) {
  set_time_limit(5m)
  with_server(() => {
    var pat = hire("pat", "procurement"), rita = hire("rita", "risk_officer")
    add_firms(pat, ["f0", "f1", "f2", "f3"])
    opened = Date.of(2027, 3, 1) else panic("that's a date")
    var bank = Bank { opened, today: opened }
    for step in opening + steps {
      before = copy bank
      take_step(pat, rita, edit bank, step)
      if step is :pass(_) { (pat, rita) = (signed_in("pat"), signed_in("rita")) }
      for firm in 0..4 {
        if before.tier(firm) is some(tier) and bank.tier(firm) != tier {
          bank.past_tiers.push(PastTier { firm, tier, until: bank.today })
        }
      }

      expect_same(rita, bank)
    }
  })
}
