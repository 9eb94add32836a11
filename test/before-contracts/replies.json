{
 "/firms": [
  {"id": "acme", "name": "Acme", "subcontractors": ["host"], "last_review": "2026-12-01", "service_count": 1, "reliance": {"tier": "critical", "review_every_months": 6, "service": "payments", "criticality": "critical", "chain": ["acme"], "raised_by_sharing": false}, "deadline": {"firm": "acme", "due_on": "2027-01-18", "overdue": false, "trigger": "subcontractor_incident", "counted_from": "2027-01-04", "because": {"tier": "critical", "review_every_months": 6, "service": "payments", "criticality": "critical", "chain": ["acme"], "raised_by_sharing": false}, "tier_lowered_on": null, "exposure": {"incident": "066484b9a39c806700e7688532499183", "chain": ["acme", "host"]}}},
  {"id": "former", "name": "Former", "subcontractors": [], "last_review": "2026-11-01", "service_count": 0, "reliance": null, "deadline": null},
  {"id": "host", "name": "Host", "subcontractors": [], "last_review": "2027-01-08", "service_count": 1, "reliance": {"tier": "critical", "review_every_months": 6, "service": "payments", "criticality": "critical", "chain": ["acme", "host"], "raised_by_sharing": false}, "deadline": {"firm": "host", "due_on": "2027-07-08", "overdue": false, "trigger": "periodic_review", "counted_from": "2027-01-08", "because": {"tier": "critical", "review_every_months": 6, "service": "payments", "criticality": "critical", "chain": ["acme", "host"], "raised_by_sharing": false}, "tier_lowered_on": null, "exposure": null}},
  {"id": "wages", "name": "Wages", "subcontractors": [], "last_review": "2025-06-01", "service_count": 1, "reliance": {"tier": "low", "review_every_months": 36, "service": "payroll", "criticality": "low", "chain": ["wages"], "raised_by_sharing": false}, "deadline": {"firm": "wages", "due_on": "2026-06-01", "overdue": true, "trigger": "periodic_review", "counted_from": "2025-06-01", "because": {"tier": "high", "review_every_months": 12, "service": "payroll", "criticality": "high", "chain": ["wages"], "raised_by_sharing": false}, "tier_lowered_on": "2027-01-08", "exposure": null}}
 ],
 "/firms/host/log": [
  {"id": "066484b9a39c8255822daa5768704caf", "fact": {"kind": "review", "date": "2027-01-08", "summary": "Mended"}, "logged": {"staff_id": "m066484b9a3795894afbe53e30d050302", "name": "rita", "at": "2027-01-08T01:17:53.232Z"}, "withdrawn": null},
  {"id": "066484b9a39c806700e7688532499183", "fact": {"kind": "incident", "date": "2027-01-04", "summary": "Down", "severity": "major"}, "logged": {"staff_id": "m066484b9a3795894afbe53e30d050302", "name": "rita", "at": "2027-01-08T01:17:53.232Z"}, "withdrawn": null},
  {"id": "066484b9a394b01d2bac993120700ff3", "fact": {"kind": "review", "date": "2026-12-01", "summary": "Fine"}, "logged": {"staff_id": "m066484b9a3795894afbe53e30d050302", "name": "rita", "at": "2027-01-08T01:17:53.230Z"}, "withdrawn": null}
 ],
 "/exposures": [
  {"firm": "acme", "incident": "066484b9a39c806700e7688532499183", "incident_date": "2027-01-04", "chain": ["acme", "host"], "exposed_on": "2027-01-08", "closed_by": null}
 ],
 "/deadlines": [
  {"firm": "wages", "due_on": "2026-06-01", "overdue": true, "trigger": "periodic_review", "counted_from": "2025-06-01", "because": {"tier": "high", "review_every_months": 12, "service": "payroll", "criticality": "high", "chain": ["wages"], "raised_by_sharing": false}, "tier_lowered_on": "2027-01-08", "exposure": null},
  {"firm": "acme", "due_on": "2027-01-18", "overdue": false, "trigger": "subcontractor_incident", "counted_from": "2027-01-04", "because": {"tier": "critical", "review_every_months": 6, "service": "payments", "criticality": "critical", "chain": ["acme"], "raised_by_sharing": false}, "tier_lowered_on": null, "exposure": {"incident": "066484b9a39c806700e7688532499183", "chain": ["acme", "host"]}},
  {"firm": "host", "due_on": "2027-07-08", "overdue": false, "trigger": "periodic_review", "counted_from": "2027-01-08", "because": {"tier": "critical", "review_every_months": 6, "service": "payments", "criticality": "critical", "chain": ["acme", "host"], "raised_by_sharing": false}, "tier_lowered_on": null, "exposure": null}
 ]
}
