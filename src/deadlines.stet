// The list of review deadlines, and how a deadline and its explanation are sent.
import format
import json { Json }
import time { Date }
import server/http { Request, SignedIn }
import server/verbs { Verbs }
import ./paging { Page, PageQuery }
import ./policy { ContractMonths, Tier }
import ./queries
import ./standing { Deadline, Reliance, Trigger }
import ./state { database, State }

pub fn add_routes(edit router: http.Router<Text>) { router.read("GET /deadlines", list) }

pub data RelianceView is Json {
  tier: Tier,
  review_every_months: Int,
  service: Text,
  criticality: Tier,
  chain: List<Text>,
  raised_by_sharing: Bool,
}

pub fn reliance_view(reliance: Reliance) -> RelianceView {
  Reliance { tier, service, criticality, chain } = reliance
  RelianceView {
    tier,
    review_every_months: tier.months,
    service,
    criticality,
    chain,
    raised_by_sharing: tier != criticality,
  }
}

// `chain` runs from the exposed firm to the incident's.
pub data ExposedBy is Json { incident: Text, chain: List<Text> }

pub data DeadlineView {
  firm: Text,
  due_on: Date,
  overdue: Bool,
  trigger: Trigger,
  counted_from: Date,
  because: RelianceView,
  tier_lowered_on: Date?,
  exposure: ExposedBy?,
  contract_months: ContractMonths?,
}

pub DeadlineView is Json { writes_null = true }

pub fn view(state: State, firm: Str, deadline: Deadline, today: Date) -> DeadlineView {
  DeadlineView {
    firm,
    due_on: deadline.due.on,
    overdue: deadline.due.is_overdue(today),
    trigger: deadline.due.trigger,
    counted_from: deadline.due.counted_from,
    because: reliance_view(deadline.reliance),
    tier_lowered_on: deadline.lowered_on,
    exposure: deadline.due.exposed_to.map(incident => ExposedBy {
      incident,
      chain: state.exposure_of(firm, incident).chain,
    }),
    contract_months: deadline.due.contract_months,
  }
}

data DeadlineQuery is http.Query {
  due_by: Date?,
  overdue: queries.Flag,
  page: format.Flat<PageQuery>,
}

// The earliest come first.
fn list(_: SignedIn<Text>, request: Request, query: DeadlineQuery) -> Page<DeadlineView> {
  queries.allow_only(request, queries.names_in<DeadlineQuery>)
  page = query.page.value
  today = standing.day_of(Clock.now())
  database.read(request, state => {
    var rows = state.standings.all_by(it => it.due_on)
    if query.due_by is some(last) { rows = rows.through(last) }
    if queries.read_flag("overdue", query.overdue) is some(is_overdue) {
      rows = if is_overdue { rows.before(today) } else { rows.from(today) }
    }

    paging.of(rows.page(page.cursor, page.limit, (id, firm) => {
      deadline = firm.deadline() else panic("only a firm with a deadline is in the index")
      view(state, id, deadline, today)
    }))
  })
}
