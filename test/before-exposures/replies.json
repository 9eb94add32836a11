{
 "/firms": [
  {"id": "acme", "name": "Acme", "subcontractors": ["cloud"], "last_review": "2026-12-01", "service_count": 1, "reliance": {"tier": "critical", "review_every_months": 6, "service": "payments", "criticality": "critical", "chain": ["acme"], "raised_by_sharing": false}, "deadline": {"firm": "acme", "due_on": "2027-06-01", "overdue": false, "trigger": "periodic_review", "counted_from": "2026-12-01", "because": {"tier": "critical", "review_every_months": 6, "service": "payments", "criticality": "critical", "chain": ["acme"], "raised_by_sharing": false}, "tier_lowered_on": null}},
  {"id": "cloud", "name": "Cloud", "subcontractors": [], "last_review": "2026-12-01", "service_count": 1, "reliance": {"tier": "critical", "review_every_months": 6, "service": "payments", "criticality": "critical", "chain": ["acme", "cloud"], "raised_by_sharing": false}, "deadline": {"firm": "cloud", "due_on": "2027-01-18", "overdue": false, "trigger": "incident", "counted_from": "2027-01-04", "because": {"tier": "critical", "review_every_months": 6, "service": "payments", "criticality": "critical", "chain": ["acme", "cloud"], "raised_by_sharing": false}, "tier_lowered_on": null}},
  {"id": "wages", "name": "Wages", "subcontractors": [], "last_review": "2025-06-01", "service_count": 1, "reliance": {"tier": "low", "review_every_months": 36, "service": "payroll", "criticality": "low", "chain": ["wages"], "raised_by_sharing": false}, "deadline": {"firm": "wages", "due_on": "2026-06-01", "overdue": true, "trigger": "periodic_review", "counted_from": "2025-06-01", "because": {"tier": "high", "review_every_months": 12, "service": "payroll", "criticality": "high", "chain": ["wages"], "raised_by_sharing": false}, "tier_lowered_on": "2027-01-08"}}
 ],
 "/firms/acme/log": [
  {"id": "066483fb7735791bb86ff74a536204cb", "fact": {"kind": "review", "date": "2026-12-01", "summary": "Fine", "covers": ["066483fb773578656c68e9af17804dfd"]}, "logged": {"staff_id": "m066483fb7702b03ad2707431215f7acb", "name": "rita", "at": "2027-01-08T00:24:42.651Z"}, "withdrawn": null},
  {"id": "066483fb773578656c68e9af17804dfd", "fact": {"kind": "incident", "date": "2026-11-20", "summary": "Slow"}, "logged": {"staff_id": "m066483fb7702b03ad2707431215f7acb", "name": "rita", "at": "2027-01-08T00:24:42.651Z"}, "withdrawn": null}
 ],
 "/firms/cloud/log": [
  {"id": "066483fb773d4959a88b0800b15a75a4", "fact": {"kind": "audit_report", "from": "2026-01-01", "to": "2026-12-31", "summary": "SOC 2"}, "logged": {"staff_id": "m066483fb7702b03ad2707431215f7acb", "name": "rita", "at": "2027-01-08T00:24:42.653Z"}, "withdrawn": null},
  {"id": "066483fb773d48b78731815be303f547", "fact": {"kind": "incident", "date": "2027-01-04", "summary": "Outage"}, "logged": {"staff_id": "m066483fb7702b03ad2707431215f7acb", "name": "rita", "at": "2027-01-08T00:24:42.653Z"}, "withdrawn": null},
  {"id": "066483fb773961ff060719b1ea024dbc", "fact": {"kind": "incident", "date": "2026-12-20", "summary": "Wrong firm"}, "logged": {"staff_id": "m066483fb7702b03ad2707431215f7acb", "name": "rita", "at": "2027-01-08T00:24:42.652Z"}, "withdrawn": {"reason": "Mistake", "logged": {"staff_id": "m066483fb7702b03ad2707431215f7acb", "name": "rita", "at": "2027-01-08T00:24:42.652Z"}}},
  {"id": "066483fb77396023fc71ff8a0968af3d", "fact": {"kind": "review", "date": "2026-12-01", "summary": "Fine"}, "logged": {"staff_id": "m066483fb7702b03ad2707431215f7acb", "name": "rita", "at": "2027-01-08T00:24:42.652Z"}, "withdrawn": null}
 ],
 "/firms/wages/log": [
  {"id": "066483fb7741300b89703d993a509499", "fact": {"kind": "review", "date": "2025-06-01", "summary": "Fine"}, "logged": {"staff_id": "m066483fb7702b03ad2707431215f7acb", "name": "rita", "at": "2027-01-08T00:24:42.654Z"}, "withdrawn": null}
 ],
 "/deadlines": [
  {"firm": "wages", "due_on": "2026-06-01", "overdue": true, "trigger": "periodic_review", "counted_from": "2025-06-01", "because": {"tier": "high", "review_every_months": 12, "service": "payroll", "criticality": "high", "chain": ["wages"], "raised_by_sharing": false}, "tier_lowered_on": "2027-01-08"},
  {"firm": "cloud", "due_on": "2027-01-18", "overdue": false, "trigger": "incident", "counted_from": "2027-01-04", "because": {"tier": "critical", "review_every_months": 6, "service": "payments", "criticality": "critical", "chain": ["acme", "cloud"], "raised_by_sharing": false}, "tier_lowered_on": null},
  {"firm": "acme", "due_on": "2027-06-01", "overdue": false, "trigger": "periodic_review", "counted_from": "2026-12-01", "because": {"tier": "critical", "review_every_months": 6, "service": "payments", "criticality": "critical", "chain": ["acme"], "raised_by_sharing": false}, "tier_lowered_on": null}
 ]
}
