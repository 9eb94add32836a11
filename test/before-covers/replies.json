{
 "/services": [
  {"id": "cards", "name": "Card Issuing", "criticality": "low", "suppliers": []},
  {"id": "cards-2", "name": "Card  Issuing", "criticality": "low", "suppliers": []},
  {"id": "payments", "name": "Payments", "criticality": "critical", "suppliers": ["acme"]},
  {"id": "post", "name": "Post\nRoom", "criticality": "low", "suppliers": []}
 ],
 "/firms": [
  {"id": "acme", "name": "Acme", "subcontractors": [], "last_review": "2026-12-01", "service_count": 1, "reliance": {"tier": "critical", "review_every_months": 6, "service": "payments", "criticality": "critical", "chain": ["acme"], "raised_by_sharing": false}, "deadline": {"firm": "acme", "due_on": "2027-06-01", "overdue": false, "trigger": "periodic_review", "counted_from": "2026-12-01", "because": {"tier": "critical", "review_every_months": 6, "service": "payments", "criticality": "critical", "chain": ["acme"], "raised_by_sharing": false}, "tier_lowered_on": null}},
  {"id": "cloud", "name": "Cloud Hosting", "subcontractors": [], "last_review": null, "service_count": 0, "reliance": null, "deadline": null},
  {"id": "cloud-2", "name": "Cloud\u00a0Hosting", "subcontractors": [], "last_review": null, "service_count": 0, "reliance": null, "deadline": null},
  {"id": "spare", "name": "Spare\u0000", "subcontractors": [], "last_review": null, "service_count": 0, "reliance": null, "deadline": null}
 ],
 "/firms/acme/log": [
  {"id": "0664831cdc935981d4cc83a8f89f0416", "fact": {"kind": "review", "date": "2026-12-01", "summary": "No findings"}, "logged": {"staff_id": "m0664831cdc7800001292fbc69c0e3dd7", "name": "rita", "at": "2027-01-07T23:22:27.975Z"}, "withdrawn": null},
  {"id": "0664831cdc93580cc004bad82e7eee49", "fact": {"kind": "incident", "date": "2026-11-20", "summary": "Outage"}, "logged": {"staff_id": "m0664831cdc7800001292fbc69c0e3dd7", "name": "rita", "at": "2027-01-07T23:22:27.975Z"}, "withdrawn": null},
  {"id": "0664831cdc8f70727634872a1d9d0b3a", "fact": {"kind": "review", "date": "2026-12-01", "summary": "No fnidings"}, "logged": {"staff_id": "m0664831cdc7800001292fbc69c0e3dd7", "name": "rita", "at": "2027-01-07T23:22:27.974Z"}, "withdrawn": {"reason": "Typo", "logged": {"staff_id": "m0664831cdc7800001292fbc69c0e3dd7", "name": "rita", "at": "2027-01-07T23:22:27.975Z"}}}
 ],
 "/deadlines": [
  {"firm": "acme", "due_on": "2027-06-01", "overdue": false, "trigger": "periodic_review", "counted_from": "2026-12-01", "because": {"tier": "critical", "review_every_months": 6, "service": "payments", "criticality": "critical", "chain": ["acme"], "raised_by_sharing": false}, "tier_lowered_on": null}
 ]
}
