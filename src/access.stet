// Who may do what. One server holds one bank's data, and all of its staff may read all of it.
import error
import json { Json }
import server/http { SignedIn }
import server/verbs

// An account stores its role as `number`. The library lets a higher number manage the accounts of a
// lower one, but no role here includes another: whoever picks a supplier can't also review it.
pub table Role | number: Int {
  procurement  | 1
  risk_officer | 2
  admin        | 3
}

pub Role is Json

pub fn role_numbered(number: Int) -> Role? { Role.all.first_where(role => role.number == number) }

// A caller who may change services, firms and the links between them.
pub check Procurement { pub caller: SignedIn<Text> }

pub Procurement is verbs.Caller<Text> {
  checks = ["procurement"]

  fn admit(take by: SignedIn<Text>, _given: (), edit _tx: verbs.NoDatabase) -> Procurement {
    if by.role != Role.procurement.number {
      fail error.forbidden("only procurement staff may do that", code: "wrong_role")
    }

    Procurement { caller: by }
  }
}

// A caller who may write a firm's log.
pub check RiskOfficer { pub caller: SignedIn<Text> }

pub RiskOfficer is verbs.Caller<Text> {
  checks = ["risk_officer"]

  fn admit(take by: SignedIn<Text>, _given: (), edit _tx: verbs.NoDatabase) -> RiskOfficer {
    if by.role != Role.risk_officer.number {
      fail error.forbidden("only a risk officer may do that", code: "wrong_role")
    }

    RiskOfficer { caller: by }
  }
}
