// A firm's exposure to a major incident of a firm that it uses.
import ./standing { Day }

// `chain` runs from the exposed firm to `source`, in whose log the incident is.
pub data Exposure { source: Text, incident_date: Day, chain: List<Text>, exposed_on: Day }

// Where an exposure stands. `closed_by` is the id of the first entry that closes it.
pub data FollowUp { incident_date: Day, closed_by: Text? = none }
