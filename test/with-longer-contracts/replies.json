{
 "/firms": [
  {"id": "blank", "name": "\u00ad", "contract_months": null, "subcontractors": [], "last_review": null, "service_count": 0, "reliance": null, "deadline": null},
  {"id": "former", "name": "Former", "contract_months": 24, "subcontractors": [], "last_review": "2025-11-01", "service_count": 2, "reliance": {"tier": "medium", "review_every_months": 24, "service": "cards", "criticality": "medium", "chain": ["former"], "raised_by_sharing": false}, "deadline": {"firm": "former", "due_on": "2027-11-01", "overdue": false, "trigger": "periodic_review", "counted_from": "2025-11-01", "because": {"tier": "medium", "review_every_months": 24, "service": "cards", "criticality": "medium", "chain": ["former"], "raised_by_sharing": false}, "tier_lowered_on": null, "exposure": null, "contract_months": 24}},
  {"id": "mail", "name": "Mail", "contract_months": 24, "subcontractors": [], "last_review": "2025-12-01", "service_count": 3, "reliance": {"tier": "high", "review_every_months": 12, "service": "cards", "criticality": "medium", "chain": ["mail"], "raised_by_sharing": true}, "deadline": {"firm": "mail", "due_on": "2027-12-01", "overdue": false, "trigger": "periodic_review", "counted_from": "2025-12-01", "because": {"tier": "high", "review_every_months": 12, "service": "cards", "criticality": "medium", "chain": ["mail"], "raised_by_sharing": true}, "tier_lowered_on": null, "exposure": null, "contract_months": 24}},
  {"id": "print", "name": "Print", "contract_months": null, "subcontractors": [], "last_review": "2026-12-01", "service_count": 1, "reliance": {"tier": "medium", "review_every_months": 24, "service": "payroll", "criticality": "medium", "chain": ["print"], "raised_by_sharing": false}, "deadline": {"firm": "print", "due_on": "2028-12-01", "overdue": false, "trigger": "periodic_review", "counted_from": "2026-12-01", "because": {"tier": "medium", "review_every_months": 24, "service": "payroll", "criticality": "medium", "chain": ["print"], "raised_by_sharing": false}, "tier_lowered_on": null, "exposure": null, "contract_months": null}},
  {"id": "wages", "name": "Wages", "contract_months": null, "subcontractors": [], "last_review": "2026-06-01", "service_count": 1, "reliance": {"tier": "medium", "review_every_months": 24, "service": "payroll", "criticality": "medium", "chain": ["wages"], "raised_by_sharing": false}, "deadline": {"firm": "wages", "due_on": "2026-09-01", "overdue": true, "trigger": "periodic_review", "counted_from": "2026-06-01", "because": {"tier": "medium", "review_every_months": 24, "service": "payroll", "criticality": "medium", "chain": ["wages"], "raised_by_sharing": false}, "tier_lowered_on": null, "exposure": null, "contract_months": 3}},
  {"id": "yk", "name": "Yap\u0131 Kredi", "contract_months": null, "subcontractors": [], "last_review": null, "service_count": 0, "reliance": null, "deadline": null},
  {"id": "yk-2", "name": "YAPI KREDI", "contract_months": null, "subcontractors": [], "last_review": null, "service_count": 0, "reliance": null, "deadline": null}
 ],
 "/services": [
  {"id": "cards", "name": "Kart Bas\u0131m", "criticality": "medium", "suppliers": ["former", "mail"]},
  {"id": "cards-2", "name": "KART BASIM", "criticality": "medium", "suppliers": ["mail"]},
  {"id": "payroll", "name": "\u00ad", "criticality": "medium", "suppliers": ["former", "mail", "print", "wages"]}
 ],
 "/firms/blank/log": [
  {"id": "0664861170fa6189bbc6ee8f9d034d87", "fact": {"kind": "audit_report", "from": "0026-10-01", "to": "2026-12-31", "summary": "\u00ad"}, "logged": {"staff_id": "m0664861170a0889fbbeb659a2778e813", "name": "rita", "at": "2027-01-08T02:54:01.276Z"}, "withdrawn": null},
  {"id": "0664861170fa6016c85f1e63ebb04a84", "fact": {"kind": "incident", "date": "2026-12-01", "summary": "\u00ad"}, "logged": {"staff_id": "m0664861170a0889fbbeb659a2778e813", "name": "rita", "at": "2027-01-08T02:54:01.276Z"}, "withdrawn": null},
  {"id": "0664861170f67860a2f9717122121a2f", "fact": {"kind": "review", "date": "2026-12-01", "summary": "\u00ad"}, "logged": {"staff_id": "m0664861170a0889fbbeb659a2778e813", "name": "rita", "at": "2027-01-08T02:54:01.275Z"}, "withdrawn": {"reason": "\u00ad", "logged": {"staff_id": "m0664861170a0889fbbeb659a2778e813", "name": "rita", "at": "2027-01-08T02:54:01.275Z"}}}
 ]
}
