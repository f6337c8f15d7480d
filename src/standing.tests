const policy = Policy { dormant_after_days: 30, free_guest_projects: 2 }

fn did(role: Role, action: Action, project: Str, at: Str = "2027-03-01T12:00:00Z") -> Activity {
  (workspace, name) = project.cut('/')
  Activity {
    at: time.parse(at) else panic("that's a time"),
    workspace,
    project: name else panic("a project is written workspace/name"),
    role,
    action,
  }
}

fn standing_on(day: Str, history: [Activity]) -> Standing {
  classify(policy, time.Date.parse(day) else panic("that's a date"), history)
}

test "a member is billable for 30 days from a view or an edit, at any time of the day" {
  at = each("2027-03-01T00:00:00Z", "2027-03-01T23:59:59.999Z", "2027-03-02T01:00:00+02:00")
  history = [did(:member, each(Action.all), "w/a", at)]
  expect standing_on("2027-02-28", history).class is :dormant
  expect standing_on("2027-03-01", history).class is :full_member
  expect standing_on("2027-03-30", history).class is :full_member
  expect standing_on("2027-03-31", history).class is :dormant
}

test "a member's evidence is their latest activity up to that day, whatever the order" {
  latest = did(:member, :view, "w/b", "2027-03-05T08:00:00Z")
  history = [did(:member, :edit, "w/c", "2027-03-09T08:00:00Z"), latest, did(:member, :edit, "w/a")]
  expect standing_on("2027-03-08", history).evidence == [latest]
}

test "a guest views for free, and edits two projects for free however often" {
  views = ["w/a", "w/b", "w/c", "w/d"].map(project => did(:guest, :view, project))
  edits = ["w/a", "w/b", "w/a", "w/b"].map(project => did(:guest, :edit, project))
  expect standing_on("2027-03-01", views + edits).class is :free_guest
}

test "a third project makes a guest billable, in any workspace, until one is too old" {
  edits = [
    did(:guest, :edit, "w/a"),
    did(:guest, :edit, "w/b", "2027-03-10T12:00:00Z"),
    did(:guest, :edit, "other/a", "2027-03-20T12:00:00Z"),
  ]

  expect standing_on("2027-03-19", edits).class is :free_guest
  expect standing_on("2027-03-20", edits) == Standing { class: :full_member, evidence: edits }
  expect standing_on("2027-03-31", edits).class is :free_guest
}

expect standing_on("2027-03-01", []).class is :dormant
