// Keeps each exposure's follow-up in step with the logs.
import ./exposure { FollowUp }
import ./state { changed_keys, State }

pub fn update(before: State, edit after: State) {
  open_new(before, edit after)
  end_withdrawn(before, edit after)
}

fn open_new(before: State, edit after: State) {
  for (firm, incident) in changed_keys(before.exposures, after.exposures) {
    // If it isn't new, `State.rules` is about to refuse the change.
    if before.exposures.has((firm, incident)) { continue }
    incident_date = after.exposure_of(firm, incident).incident_date
    after.follow_ups.insert((incident, firm), FollowUp { incident_date })
  }
}

fn end_withdrawn(before: State, edit after: State) {
  for (source, incident) in changed_keys(before.log, after.log) {
    if after.log.get((source, incident))?.withdrawn is none { continue }
    for key in after.follow_ups.all().under(incident).keys() { after.follow_ups.remove(key) }
  }
}
