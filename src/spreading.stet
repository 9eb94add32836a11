// Exposes the firms that use the firm of a major incident.
import ./exposure { Exposure }
import ./paths
import ./standing { Day }
import ./state { changed_keys, State }

// Adds the exposures that a change calls for. It never edits or removes one.
pub fn update(before: State, edit after: State, today: Day) {
  for (source, id) in changed_keys(before.log, after.log) {
    incident = after.log.get((source, id))?.major_incident() else continue
    for firm, path in paths.from(after.subcontractors, source, :up) {
      if firm == source { continue }
      after.exposures.insert((firm, id), Exposure {
        source,
        incident_date: incident.date,
        chain: path.reversed(),
        exposed_on: today,
      })
    }
  }
}
