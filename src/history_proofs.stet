// Why the few rows that history.stet reads class a person as all of their activity would.
part of history

// What the proof takes for granted. `everything` is all that's been reported of the person, in any
// order and with any repeats.
spec fn is_readable(
  state: State,
  customer: Str,
  person: Str,
  policy: Policy,
  day: time.Date,
  everything: [Activity],
) -> Bool {
  opaque
  2000 <= day.year <= 3000
    and is_stored(state, customer, person, everything)
    and has_dates_in_order(customer, person, time.date(policy.window(day).from), day)
}

// Each report has a row, and each row is a report that's under its own key.
spec fn is_stored(state: State, customer: Str, person: Str, everything: [Activity]) -> Bool {
  (every it in everything {
    state.activity.row(activity_key(customer, person, it)) is not none
  })
    and every key: ActivityKey {
      if key.0 == customer and key.1 == person and state.activity.row(key) is some(it) {
        everything.has(it) and key == activity_key(customer, person, it)
      }
    }
}

// So it's true of a new store, and `record` keeps it true.
pub proof fn nothing_is_stored_at_first(customer: Str, person: Str) {
  claim is_stored(State {}, customer, person, [])
}

// The store sorts keys by their parts, but the prover doesn't know that. history.tests tries it.
spec fn has_dates_in_order(customer: Str, person: Str, since: time.Date, day: time.Date) -> Bool {
  every kind: ActivityKind {
    every key: ActivityKey {
      is_between((customer, person, kind.name, since), (customer, person, kind.name, day), key)
        == (key.0 == customer and key.1 == person and key.2 == kind.name and since <= key.3 <= day)
    }
  }
}

spec fn is_between(
  low: store.Prefix<ActivityKey>,
  high: store.Prefix<ActivityKey>,
  key: ActivityKey,
) -> Bool {
  not low.follows(key) and (high.follows(key) or high.covers(key))
}

// `found` is some of the activity of this kind that counts, with a project at most once a day.
// Unless it's reached the limit, no project is left out.
spec fn is_sample(
  found: [Activity],
  everything: [Activity],
  policy: Policy,
  day: time.Date,
  kind: ActivityKind,
  limit: Int,
) -> Bool {
  (every it in found {
    everything.has(it) and kind_of(it.role, it.action) == kind and counts(policy, day, it)
  })
    and found.all_distinct(it => (day_of(it), project_of(it)))
    and (found.size >= limit or every it in everything {
      if kind_of(it.role, it.action) == kind and counts(policy, day, it) {
        found.any(other => project_of(other) == project_of(it))
      }
    })
}

spec fn day_of(activity: Activity) -> Int { activity.at.ms().floor_div(86_400_000) }
spec fn project_of(activity: Activity) -> (Text, Text) { (activity.workspace, activity.project) }

proof fn counts_by_date(policy: Policy, day: time.Date, activity: Activity) {
  require 2000 <= day.year <= 3000
  claim counts(policy, day, activity)
    == (time.date(policy.window(day).from) <= time.date(activity.at) <= day)
  claim if counts(policy, day, activity) { day_of(activity) == time.date(activity.at).day_number() }
}

proof fn rows_are_a_sample(
  state: State,
  customer: Str,
  person: Str,
  policy: Policy,
  day: time.Date,
  kind: ActivityKind,
  limit: Int,
  rows: [(ActivityKey, Activity)],
  everything: [Activity],
) {
  require is_readable(state, customer, person, policy, day, everything)
  require every (key, it) in rows {
    state.activity.row(key) == some(it)
      and is_between(
        (customer, person, kind.name, time.date(policy.window(day).from)),
        (customer, person, kind.name, day),
        key,
      )
  }

  require rows.all_distinct(it => it.0)
  require if rows.size < limit {
    every key: ActivityKey {
      if state.activity.row(key) is some(it)
          and is_between(
            (customer, person, kind.name, time.date(policy.window(day).from)),
            (customer, person, kind.name, day),
            key,
          ) {
        rows.has((key, it))
      }
    }
  }

  claim is_sample(rows.map(row => row.1), everything, policy, day, kind, limit)

  found = rows.map(row => row.1)
  since = time.date(policy.window(day).from)
  prove every (key, _) in rows {
    key.0 == customer and key.1 == person and key.2 == kind.name and since <= key.3 <= day
  }

  prove every (key, it) in rows {
    key == activity_key(customer, person, it) and everything.has(it)
  }

  prove every (key, it) in rows {
    counts(policy, day, it) and day_of(it) == key.3.day_number()
  } by {
    counts_by_date(policy, day, it)
  }

  prove every it in everything {
    if rows.size < limit and kind_of(it.role, it.action) == kind and counts(policy, day, it) {
      found.any(other => project_of(other) == project_of(it))
    }
  } by {
    key = activity_key(customer, person, it)
    if state.activity.row(key) is some(kept) { prove found.has(kept) }
  }
}

proof fn sample_has_enough_projects(
  found: [Activity],
  everything: [Activity],
  policy: Policy,
  day: time.Date,
) {
  require is_sample(found, everything, policy, day, :guest_edit, enough_edits(policy))
  require every it in everything {
    if counts(policy, day, it) { it.role is :guest }
  }

  claim (projects_edited(found.filter(it => counts(policy, day, it))) > policy.free_guest_projects)
    == (projects_edited(everything.filter(it => counts(policy, day, it)))
      > policy.free_guest_projects)

  sample = found.filter(it => counts(policy, day, it))
  recent = everything.filter(it => counts(policy, day, it))
  prove sample == found
  no_more_projects(found, recent)
  if found.size < enough_edits(policy) {
    no_more_projects(recent, found)
  } else {
    one_row_a_day(found, projects(found), policy, day)
    prove found.count(it => projects(found).has(project_of(it))) == found.size
    prove projects(found).size > policy.free_guest_projects
  }
}

// The projects that were edited, once each.
spec fn projects(history: [Activity]) -> [(Text, Text)] {
  claim result.size == projects_edited(history)
  claim result.all_distinct(it => it)
  claim every it in history {
    if it.action is :edit { result.has(project_of(it)) }
  }

  claim every project in result {
    history.any(it => it.action is :edit and project_of(it) == project)
  }

  last = history.last() else return []
  earlier = history[..history.size - 1]
  is_new = last.action is :edit and not has_edit_of(earlier, last)
  if is_new { projects(earlier) + [project_of(last)] } else { projects(earlier) }
}

proof fn no_more_projects(some_of: [Activity], all_of: [Activity]) {
  require every it in some_of {
    if it.action is :edit { has_edit_of(all_of, it) }
  }

  claim projects_edited(some_of) <= projects_edited(all_of)

  pigeonhole(projects(some_of), it => it, projects(all_of))
}

// A project has at most one row for each day of the window.
proof fn one_row_a_day(found: [Activity], among: [(Text, Text)], policy: Policy, day: time.Date) {
  require found.all_distinct(it => (day_of(it), project_of(it)))
  require every it in found { counts(policy, day, it) }
  claim found.count(it => among.has(project_of(it))) <= policy.dormant_after_days * among.size

  last = among.last() else return
  earlier = among[..among.size - 1]
  one_row_a_day(found, earlier, policy, day)
  of_last = found.filter(it => project_of(it) == last)
  pigeonhole_in_range(of_last, it => day.day_number() - day_of(it), 0, policy.dormant_after_days)
}
