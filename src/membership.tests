import ./recording
import ./standing { Activity, Label, Removal }

type Few = Int where 0 <= it <= 3
type Projects = Int where 0 <= it <= 40

// Edits in one workspace on one day, which may be enough for a walk to skip some.
data Burst { workspace: Few, day: Few, projects: Projects }
data Departure { workspace: Few?, day: Few }

// Each name begins with the one before, which tries the order of the keys.
fn name_of(workspace: Int) -> Label { "w{"\u{0}".repeat(workspace)}" }

fn date_of(day: Int) -> time.Date { time.Date { year: 2027, month: 3, day: day + 1 } }

test "however busy someone's workspaces are, each that still counts is listed once" (
  bursts: List<Burst>,
  departures: List<Departure>,
) {
  var state = State {}
  for burst in bursts {
    (at, workspace) = (date_of(burst.day).start_of_day(), name_of(burst.workspace))
    for project in 0..burst.projects {
      activity = Activity { at, workspace, project: "{project}", role: :member, action: :edit }
      _ = recording.record(edit state, "acme", "ann@example.com", activity)
    }
  }

  for departure in departures {
    at = date_of(departure.day).start_of_day()
    workspace = departure.workspace.map(name_of)
    removal = Removal { workspace, change: :removed, at, reported_at: at }
    _ = recording.record_removal(edit state, "acme", "ann@example.com", removal)
  }

  counting = bursts.filter(burst => {
    burst.projects > 0 and not departures.any(it => {
      (it.workspace else burst.workspace) == burst.workspace and burst.day <= it.day
    })
  })

  policy = Policy { dormant_after_days: 30, free_guest_projects: 2 }
  expect member_of(state, ("acme", "ann@example.com"), policy, date_of(4))
    == Set.of(counting.map(it => name_of(it.workspace))).keys().sorted()
}
