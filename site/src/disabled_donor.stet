// Tells staff that an open offer's donor can't answer.
import ../../src/offers { Summary }
import ../../src/people

// Only staff may call this query, so only draw this for them.
pub view IfDonorDisabled(summary: Summary, children: view()) {
  live disabled = Server.people.disabled_ids()

  if summary.stage.is_open and @disabled is some(ids) and ids.has(summary.donor_id) { children() }
}
