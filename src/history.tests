import ./standing { Action, Role }

type Few = Int where 0 <= it <= 3
type Hour = Int where 0 <= it < 24 * 6
data Done { hour: Hour, workspace: Bool, project: Few, role: Role, action: Action }

const first_day = time.Date { year: 2027, month: 3, day: 1 }

test "what's stored and read back classes a person as all of their activity would" (
  done: List<Done>,
  is_only_a_guest: Bool,
  days: Few,
  free_projects: Few,
) {
  everything = done.map(it => Activity {
    at: first_day.start_of_day() + 1h * it.hour,
    workspace: "{it.workspace}",
    project: "{it.project}",
    role: if is_only_a_guest { :guest } else { it.role },
    action: it.action,
  })

  var state = State {}
  for activity in everything { _ = record(edit state, "acme", "ann@example.com", activity) }

  policy = Policy { dormant_after_days: days + 1, free_guest_projects: free_projects }
  for day in first_day.through(time.Date { ..first_day, day: 11 }) {
    found = relevant_activity(state, "acme", "ann@example.com", policy, day)
    expect classify(policy, day, found, []).class == classify(policy, day, everything, []).class
    expect relevant_activity(state, "acm", "ann@example.com", policy, day).is_empty()
    expect relevant_activity(state, "acme", "ann@example.co", policy, day).is_empty()
  }
}

test "daily edits of the free projects don't hide an older edit of one more" {
  var state = State {}
  for (project, last) in [("a", 30), ("b", 30), ("", 1)] {
    for day in first_day.through(time.Date { ..first_day, day: last }) {
      activity = Activity {
        at: day.start_of_day(),
        workspace: "w",
        project: "p{project}",
        role: :guest,
        action: :edit,
      }

      _ = record(edit state, "acme", "ann@example.com", activity)
    }
  }

  (policy, day) =
    (Policy { dormant_after_days: 30, free_guest_projects: 2 }, time.Date { ..first_day, day: 30 })
  found = relevant_activity(state, "acme", "ann@example.com", policy, day)
  expect classify(policy, day, found, []).class is :full_member
}
