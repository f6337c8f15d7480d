// Which workspaces someone is a member of, which is where to remove them.
import time
import ./history
import ./standing { Policy }
import ./state { PersonKey, State }

// Returns the workspaces where the person's activity counts as a member's on `day`, in byte order.
pub fn member_of(state: State, whose: PersonKey, policy: Policy, day: time.Date) -> List<Text> {
  own = policy.after_dormancy(history.last_dormant_day(state, whose, policy, day), day)
  removals = history.removals_in_window(state, whose, own, day)
  rows = history.latest_rows(state, whose, own, day, :as_member, removals, :one_per_workspace)
  rows.map(((_, activity)) => activity.workspace).sorted()
}
