const policy = Policy { dormant_after_days: 30, free_guest_projects: 2 }

fn did(role: Role, action: Action, project: Str, at: Str = "2027-03-01T12:00:00Z") -> Activity {
  (workspace, name) = project.cut('/')
  Activity {
    at: time.parse(at) else panic("that's a time"),
    workspace,
    project: name else panic("a project is written workspace/name"),
    role,
    action,
  }
}

fn standing_on(day: Str, history: [Activity], removals: [Removal] = []) -> Standing {
  classify(policy, time.Date.parse(day) else panic("that's a date"), history, removals)
}

test "a member is billable for 30 days from a view or an edit, at any time of the day" {
  at = each("2027-03-01T00:00:00Z", "2027-03-01T23:59:59.999Z", "2027-03-02T01:00:00+02:00")
  history = [did(:member, each(Action.all), "w/a", at)]
  expect standing_on("2027-02-28", history).class is :dormant
  expect standing_on("2027-03-01", history).class is :full_member
  expect standing_on("2027-03-30", history).class is :full_member
  expect standing_on("2027-03-31", history).class is :dormant
}

test "a member's evidence is their latest activity up to that day, whatever the order" {
  latest = did(:member, :view, "w/b", "2027-03-05T08:00:00Z")
  history = [did(:member, :edit, "w/c", "2027-03-09T08:00:00Z"), latest, did(:member, :edit, "w/a")]
  expect standing_on("2027-03-08", history).evidence == [latest]
}

test "a guest views for free, and edits two projects for free however often" {
  views = ["w/a", "w/b", "w/c", "w/d"].map(project => did(:guest, :view, project))
  edits = ["w/a", "w/b", "w/a", "w/b"].map(project => did(:guest, :edit, project))
  expect standing_on("2027-03-01", views + edits).class is :free_guest
}

test "a third project makes a guest billable, in any workspace, until one is too old" {
  edits = [
    did(:guest, :edit, "w/a"),
    did(:guest, :edit, "w/b", "2027-03-10T12:00:00Z"),
    did(:guest, :edit, "other/a", "2027-03-20T12:00:00Z"),
  ]

  expect standing_on("2027-03-19", edits).class is :free_guest
  expect standing_on("2027-03-20", edits) == Standing { class: :full_member, evidence: edits }
  expect standing_on("2027-03-31", edits).class is :free_guest
}

expect standing_on("2027-03-01", []).class is :dormant

fn departure(workspace: Label?, change: Change, at: Str = "2027-03-05T12:00:00Z") -> Removal {
  moment = time.parse(at) else panic("that's a time")
  Removal { workspace, change, at: moment, reported_at: moment }
}

test "a removal cancels earlier activity from its own day on, at any time of that day" {
  at = each("2027-03-05T00:00:00Z", "2027-03-05T23:59:59.999Z", "2027-03-06T01:00:00+02:00")
  removals = [departure(each(some("w"), none), :removed, at)]
  history = [did(:member, :edit, "w/a")]
  expect standing_on("2027-03-04", history, removals).class is :full_member
  expect standing_on("2027-03-05", history, removals).class is :dormant

  that_day = [did(:member, :edit, "w/a", each("2027-03-05T00:00:00Z", "2027-03-05T23:59:59.999Z"))]
  expect standing_on("2027-03-05", that_day, removals).class is :full_member
  expect standing_on("2027-03-06", that_day, removals).class is :dormant

  back = [did(:member, :edit, "w/a", "2027-03-06T00:00:00Z")]
  expect standing_on("2027-03-07", back, removals).class is :full_member
}

test "the latest removal that has happened counts, whatever the order" {
  history = [did(:member, :edit, "w/a", "2027-03-03T12:00:00Z")]
  days = ["01", "09", "05", "02"]
  workspace: Label? = each(some("w"), none)
  removals = days.map(day => departure(workspace, :removed, "2027-03-{day}T12:00:00Z"))
  expect standing_on("2027-03-04", history, removals).class is :full_member
  expect standing_on("2027-03-05", history, removals).class is :dormant
}

test "a removal from one workspace leaves the others, which are then the evidence" {
  other = did(:member, :view, "other/a")
  history = [other, did(:member, :edit, "w/a", "2027-03-02T12:00:00Z")]
  expect standing_on("2027-03-05", history, [departure("w", each(Change.all))]).evidence == [other]
}

test "being made a guest turns a member's edits into views, and leaves a guest's alone" {
  made_guest = [departure("w", :made_guest)]
  as_member = ["w/a", "w/b", "w/c"].map(project => did(:member, :edit, project))
  as_guest = ["w/d", "w/e", "w/f"].map(project => did(:guest, :edit, project))
  expect standing_on("2027-03-05", as_member + as_guest[..2], made_guest).class is :free_guest
  expect standing_on("2027-03-05", as_member + as_guest, made_guest).evidence == as_guest
  expect standing_on("2027-03-05", as_member, made_guest + [departure(none, :removed)]).class
    is :dormant
}
