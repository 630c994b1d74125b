// Tries `State.rules` on an edit that's made directly, and not by a mutation.
import server/saved_state
import ../roles { Role }
import ../state { State }

// Whether the rules let this person make the edit. It's made in January 1970.
pub fn rules_allow(before: State, user_id: Str, role: Role, make_edit: fn(edit State)) -> Bool {
  var after = copy before, tx = saved_state.fake_tx(user_id, Moment.epoch(), role.rank())
  make_edit(edit after)
  saved_state.run_rules(before, after, edit tx)
  tx.broken_rule is none  // It's an Error, whose text() is the rule's message, or else its name.
}
