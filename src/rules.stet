// What the user has asked of a run.
import zone
import ./mailer { Mailer }
import ./plan

// `may_abandon` lets the run give up an earlier removal that can't be finished. Sending is on
// if there's a `mailer`, and `skips` are the numbers of the issues to give up sending.
pub data Rules {
  title: Text,
  policy: plan.Policy,
  urgent_addresses: List<Text>,
  local_zone: zone.Zone,
  may_abandon: Bool,
  mailer: Mailer?,
  skips: List<Int>,
}
