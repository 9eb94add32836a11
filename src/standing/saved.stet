// How a standing is saved, and how earlier releases saved one.
part of standing

// These fields are saved under the names that they first had.
pub Lowering is store.Row {
  reliance as "from"
  until as "on"
}

pub Lengthening is store.Row {
  contract_months as "from"
  until as "on"
}

pub Standing is store.Row {
  version = 2

  fn upgrade(take old: StandingV1) -> Standing {
    Standing {
      history: old.history,
      reliance: old.reliance,
      lowerings: old.lowerings,
      contract_months: old.contract_months,
      lengthenings: if old.lengthening is some(kept) { [kept] } else { [] },
    }
  }
}

// Earlier releases remembered at most one old interval.
data StandingV1 {
  history: History,
  reliance: Reliance? = none,
  lowerings: List<Lowering> = [],
  contract_months: ContractMonths? = none,
  lengthening: Lengthening? = none,
}

pub StandingV1 is store.Row
