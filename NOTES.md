# Notes

## Open questions for the owner
SPEC.md gives no numbers and no API, so these are decisions. Each needs the bank's approval.

1. **How often is each tier reviewed?** Critical every 6 months, high every 12, medium every 24 and
   low every 36. A first review, or one after an incident, is due in 14, 30, 60 or 90 days.
2. **How many services are "many"?** Three or more, of any criticality, raise a firm by one tier.
3. **Does an incident at a subcontractor bring its contractors' reviews forward too?** Here it
   doesn't. It affects only the firm that it's logged against, and all incidents count alike.
4. **Does a gap in audit coverage bring a review forward?** Here it's only reported.
5. **Whose midnight ends a day?** UTC's.

## What must always hold
1. A supplier or subcontractor, however far down the chain, is reviewed at least as often as the
   most critical service that relies on it requires.
2. A service counts once toward a firm's tier, however many paths lead from it to the firm.
3. Lowering a tier never erases or postpones a review that's already overdue.
4. Every deadline comes with the real chain of dependence that set it.
5. A day is reported as a gap exactly when no audit report covers it.
6. Only procurement staff change who relies on whom, and only risk officers write the log.
7. Nothing that was logged is ever lost or rewritten.
