import ./recording { record, record_removal }
import ./standing { Action, Change, Label, Role }

type Few = Int where 0 <= it <= 3
type Hour = Int where 0 <= it < 24 * 6
data Done { hour: Hour, workspace: Bool, project: Few, role: Role, action: Action }
data Departure { hour: Hour, workspace: Bool?, change: Change }

const first_day = time.Date { year: 2027, month: 3, day: 1 }
const ann: PersonKey = ("acme", "ann@example.com")
const near_misses: List<PersonKey> = [("acm", "ann@example.com"), ("acme", "ann@example.co")]

// One name begins with the other, which tries the order of the keys.
fn workspace_name(is_first: Bool) -> Label {
  if is_first { "w" } else { "w\u{0}" }
}

fn Departure.removal(self) -> Removal {
  at = first_day.start_of_day() + 1h * @hour
  Removal { workspace: @workspace.map(workspace_name), change: @change, at, reported_at: at }
}

test "what's stored and read back classes a person as all of their activity would" (
  done: List<Done>,
  departures: List<Departure>,
  is_only_a_guest: Bool,
  days: Few,
  free_projects: Few,
) {
  everything = done.map(it => Activity {
    at: first_day.start_of_day() + 1h * it.hour,
    workspace: workspace_name(it.workspace),
    project: "{it.project}",
    role: if is_only_a_guest { :guest } else { it.role },
    action: it.action,
  })

  removals = departures.first_items(each(0, 2, departures.size)).map(it => it.removal())
  var state = State {}
  for activity in everything { _ = record(edit state, "acme", "ann@example.com", activity) }
  for removal in removals {
    _ = record_removal(edit state, "acme", "ann@example.com", removal)
  }

  policy = Policy { dormant_after_days: days + 1, free_guest_projects: free_projects }
  for day in first_day.through(time.Date { ..first_day, day: 11 }) {
    recent = removals_in_window(state, ann, policy, day)
    found = relevant_activity(state, ann, policy, day, recent)
    expect classify(policy, day, found, recent).class
      == classify(policy, day, everything, removals).class

    for other in near_misses {
      expect relevant_activity(state, other, policy, day, []).is_empty()
      expect removals_in_window(state, other, policy, day).is_empty()
    }
  }
}

test "daily edits of the free projects don't hide an older edit of one more" {
  var state = State {}
  for (project, last) in [("a", 30), ("b", 30), ("", 1)] {
    for day in first_day.through(time.Date { ..first_day, day: last }) {
      activity = Activity {
        at: day.start_of_day(),
        workspace: "w",
        project: "p{project}",
        role: :guest,
        action: :edit,
      }

      _ = record(edit state, "acme", "ann@example.com", activity)
    }
  }

  (policy, day) =
    (Policy { dormant_after_days: 30, free_guest_projects: 2 }, time.Date { ..first_day, day: 30 })
  found = relevant_activity(state, ann, policy, day, [])
  expect classify(policy, day, found, []).class is :full_member
}

test "a busy workspace that's been left hides none of its neighbors' rows" {
  (busy, role) = (each(15, 16, 17, 40), each(Role.all))
  var state = State {}, kept = List<Activity>()
  for hour in [0, 24, 48] {
    for (workspace, projects) in [("w", 1), ("w\u{0}", busy), ("w\u{0}\u{0}", 1)] {
      for project in 0..projects {
        at = first_day.start_of_day() + 1h * hour
        activity = Activity { at, workspace, project: "{hour}{project}", role, action: :edit }
        _ = record(edit state, "acme", "ann@example.com", activity)
        if projects == 1 { kept.push(activity) }
      }
    }
  }

  removals = [Departure { hour: 48, workspace: false, change: :removed }.removal()]
  policy = Policy { dormant_after_days: 30, free_guest_projects: 2 }
  (day, kind) = (time.Date { ..first_day, day: 4 }, kind_of(role, :edit))
  expect latest_of_kind(state, ann, policy, day, kind, removals, limit: 10) == kept.reversed()
}

const awkward_texts: List<Text> = ["", "w", "w\u{0}", "é"]

// Which of those a key's workspace and project are.
data Place { day: Few, workspace: Few, project: Few }

fn Place.key(self) -> ActivityKey {
  day = time.Date { ..first_day, day: @day + 1 }
  ("acme", "ann", "as_member", day, awkward_texts[@workspace], awkward_texts[@project])
}

test "a walk that resumes has just the rows with lower keys" (places: List<Place>, end: Place) {
  var keys = store.Table<ActivityKey, Bool, store.OnDisk>()
  for place in places { keys.put(place.key(), true) }

  expect keys.all().before(end.key()).keys() == keys.all().keys().filter(key => key < end.key())
}
