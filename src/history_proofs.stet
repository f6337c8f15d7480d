// Why the few rows that history.stet reads class a person as all of their activity would.
part of history

// What the proof takes for granted. `everything` is all that's been reported of the person, in any
// order and with any repeats.
spec fn is_readable(
  state: State,
  whose: PersonKey,
  day: time.Date,
  everything: [Activity],
) -> Bool {
  opaque
  is_in_order(whose, day) and is_stored(state, whose, everything)
}

// Which day last listed them as dormant is taken as given: it's whatever `last_dormant_day` answers
// for this person and window. Where that isn't asked, this is true of any earlier day.
spec fn was_last_dormant_on(
  whose: PersonKey,
  policy: Policy,
  day: time.Date,
  dormant_on: time.Date?,
) -> Bool {
  not (dormant_on is some(was) and was >= day)
    and every last_dormant_day(_, asked_whose, asked_policy, asked_day) returned found {
      if asked_whose == whose and asked_policy == policy and asked_day == day {
        found == dormant_on
      }
    }
}

spec fn is_under_own_keys(state: State, whose: PersonKey) -> Bool {
  every key: ActivityKey {
    if (key.0, key.1) == whose and state.activity.row(key) is some(it) {
      key == activity_key(whose, it)
    }
  }
}

// The store sorts keys by their parts, but the prover doesn't know that a walk's limits do.
// history.tests tries it.
spec fn is_in_order(whose: PersonKey, day: time.Date) -> Bool {
  opaque
  2000 <= day.year <= 3000
    and (every since: time.Date { has_dates_in_order(whose, since, day) })
    and every end: ActivityKey {
      every key: ActivityKey { follows(end, key) == (key < end) }
    }
}

spec fn has_dates_in_order(whose: PersonKey, since: time.Date, day: time.Date) -> Bool {
  (every kind: ActivityKind {
    every key: ActivityKey {
      is_between((whose.0, whose.1, kind.name, since), (whose.0, whose.1, kind.name, day), key)
        == ((key.0, key.1) == whose and key.2 == kind.name and since <= key.3 <= day)
    }
  })
    and every key: RemovalKey {
      is_removal_between((whose.0, whose.1, since), (whose.0, whose.1, day), key)
        == ((key.0, key.1) == whose and since <= key.2 <= day)
    }
}

spec fn is_between(
  low: store.Prefix<ActivityKey>,
  high: store.Prefix<ActivityKey>,
  key: ActivityKey,
) -> Bool {
  not low.follows(key) and (high.follows(key) or high.covers(key))
}

spec fn is_removal_between(
  low: store.Prefix<RemovalKey>,
  high: store.Prefix<RemovalKey>,
  key: RemovalKey,
) -> Bool {
  not low.follows(key) and (high.follows(key) or high.covers(key))
}

spec fn follows(end: store.Prefix<ActivityKey>, key: ActivityKey) -> Bool { end.follows(key) }

spec fn is_before(key: ActivityKey, resume: ActivityKey?) -> Bool {
  end = resume else return true
  key < end
}

// Which of a person's rows a walk is looking for.
spec data Sought {
  whose: PersonKey,
  policy: Policy,
  day: time.Date,
  kind: ActivityKind,
  removals: List<Removal>,
}

spec fn is_in_window(sought: Sought, key: ActivityKey) -> Bool {
  (key.0, key.1) == sought.whose
    and key.2 == sought.kind.name
    and time.date(sought.policy.window(sought.day).from) <= key.3 <= sought.day
}

spec fn is_sought(state: State, sought: Sought, key: ActivityKey) -> Bool {
  is_in_window(sought, key)
    and state.activity.row(key) is some(it)
    and not any_applies(sought.removals, sought.day, it)
}

spec fn are_sought(state: State, sought: Sought, rows: [(ActivityKey, Activity)]) -> Bool {
  rows.all_distinct(it => it.0) and every (key, it) in rows {
    state.activity.row(key) == some(it) and is_sought(state, sought, key)
  }
}

spec fn misses_only(
  state: State,
  sought: Sought,
  rows: [(ActivityKey, Activity)],
  is_ahead: fn(ActivityKey) -> Bool,
) -> Bool {
  every key: ActivityKey {
    if is_sought(state, sought, key) and state.activity.row(key) is some(it) {
      is_ahead(key) or rows.has((key, it))
    }
  }
}

proof fn keys_go_by_day(state: State, sought: Sought, lower: ActivityKey, key: ActivityKey) {
  require 2000 <= sought.day.year <= 3000 and is_under_own_keys(state, sought.whose)
  require lower < key and is_in_window(sought, lower) and is_in_window(sought, key)
  claim if state.activity.row(lower) is some(one) and state.activity.row(key) is some(other) {
    day_of(one.at) <= day_of(other.at)
      and (day_of(one.at) == day_of(other.at)) == (lower.3 == key.3)
  }

  one = state.activity.row(lower) else return
  other = state.activity.row(key) else return
  is_recent_by_date(sought.policy, sought.day, one)
  is_recent_by_date(sought.policy, sought.day, other)
}

// A removal that applies to one row applies to the rest of that day and workspace, which a skip
// passes.
proof fn skips_nothing_sought(state: State, sought: Sought, lower: ActivityKey, key: ActivityKey) {
  require 2000 <= sought.day.year <= 3000 and is_under_own_keys(state, sought.whose)
  require lower < key and is_sought(state, sought, lower) and is_in_window(sought, key)
  require state.activity.row(key) is some(it) and any_applies(sought.removals, sought.day, it)
  claim lower < start_of_workspace(key)

  keys_go_by_day(state, sought, lower, key)
}

// The two lists of removals do the same to all the activity in the window.
spec fn have_same_effect(one: [Removal], other: [Removal], policy: Policy, day: time.Date) -> Bool {
  every it: Activity {
    if is_recent(policy, day, it) {
      any_applies(one, day, it) == any_applies(other, day, it)
        and is_cancelled(one, day, it) == is_cancelled(other, day, it)
    }
  }
}

proof fn window_has_every_effect(
  state: State,
  whose: PersonKey,
  policy: Policy,
  day: time.Date,
  rows: [(RemovalKey, Removal)],
  reported: [Removal],
) {
  require 2000 <= day.year <= 3000 and has_removals(state, whose, reported)
  require every (key, it) in rows {
    (key.0, key.1) == whose and state.removals.row(key) == some(it)
  }

  require every it in reported {
    key = removal_key(whose, it)
    if time.date(policy.window(day).from) <= key.2 <= day
        and state.removals.row(key) is some(kept) {
      rows.has((key, kept))
    }
  }

  claim have_same_effect(rows.map(row => row.1), reported, policy, day)

  found = rows.map(row => row.1)
  prove every activity: Activity {
    every it in reported {
      if is_recent(policy, day, activity) and applies(it, day, activity) {
        found.any(kept => kept.change == it.change and applies(kept, day, activity))
      }
    }
  } by {
    key = removal_key(whose, it)
    if state.removals.row(key) is some(kept) {
      is_recent_by_date(policy, day, Activity { ..activity, at: kept.at })
    }
  }
}

proof fn same_effect_same_class(
  policy: Policy,
  own: Policy,
  day: time.Date,
  history: [Activity],
  one: [Removal],
  other: [Removal],
) {
  require have_same_effect(one, other, policy, day)
  require own.dormant_after_days <= policy.dormant_after_days
  claim class_of(own, day, history, one) == class_of(own, day, history, other)

  prove history.filter(it => counts_in_full(own, day, one, it))
    == history.filter(it => counts_in_full(own, day, other, it))
}

// `found` is some of the activity of this kind that counts and that no removal applies to, with a
// project at most once a day. Unless it's reached the limit, no project is left out.
spec fn is_sample(
  found: [Activity],
  everything: [Activity],
  policy: Policy,
  day: time.Date,
  kind: ActivityKind,
  removals: [Removal],
  limit: Int,
) -> Bool {
  (every it in found {
    everything.has(it) and is_wanted(policy, day, kind, removals, it)
  })
    and found.all_distinct(it => (day_of(it.at), project_of(it)))
    and (found.size >= limit or every it in everything {
      if is_wanted(policy, day, kind, removals, it) {
        found.any(other => project_of(other) == project_of(it))
      }
    })
}

spec fn is_wanted(
  policy: Policy,
  day: time.Date,
  kind: ActivityKind,
  removals: [Removal],
  it: Activity,
) -> Bool {
  kind_of(it.role, it.action) == kind
    and is_recent(policy, day, it)
    and not any_applies(removals, day, it)
}

spec fn project_of(activity: Activity) -> (Text, Text) { (activity.workspace, activity.project) }

proof fn is_recent_by_date(policy: Policy, day: time.Date, activity: Activity) {
  require 2000 <= day.year <= 3000
  claim is_recent(policy, day, activity)
    == (time.date(policy.window(day).from) <= time.date(activity.at) <= day)
  claim if is_recent(policy, day, activity) {
    day_of(activity.at) == time.date(activity.at).day_number()
  }
}

proof fn rows_are_a_sample(
  state: State,
  whose: PersonKey,
  policy: Policy,
  day: time.Date,
  kind: ActivityKind,
  removals: [Removal],
  limit: Int,
  rows: [(ActivityKey, Activity)],
  everything: [Activity],
) {
  spec sought = Sought { whose, policy, day, kind, removals }

  require 2000 <= day.year <= 3000 and is_stored(state, whose, everything)
  require are_sought(state, sought, rows)
  require rows.size >= limit or misses_only(state, sought, rows, _ => false)

  claim is_sample(rows.map(row => row.1), everything, policy, day, kind, removals, limit)

  found = rows.map(row => row.1)
  prove every (key, it) in rows { key == activity_key(whose, it) and everything.has(it) }

  prove every (key, it) in rows {
    is_recent(policy, day, it) and day_of(it.at) == key.3.day_number()
  } by {
    is_recent_by_date(policy, day, it)
  }

  prove every it in everything {
    if rows.size < limit and is_wanted(policy, day, kind, removals, it) {
      found.any(other => project_of(other) == project_of(it))
    }
  } by {
    key = activity_key(whose, it)
    is_recent_by_date(policy, day, it)
    if state.activity.row(key) is some(kept) {
      is_recent_by_date(policy, day, kept)
      prove found.has(kept)
    }
  }
}

// `removed` is those of `removals` that cancel.
proof fn sample_has_enough_projects(
  found: [Activity],
  everything: [Activity],
  policy: Policy,
  day: time.Date,
  removals: [Removal],
  removed: [Removal],
) {
  require every it: Activity {
    any_applies(removed, day, it) == is_cancelled(removals, day, it)
  }

  require is_sample(found, everything, policy, day, :guest_edit, removed, enough_edits(policy))
  require every it in everything {
    if counts_in_full(policy, day, removals, it) { it.role is :guest }
  }

  spec sample = found.filter(it => counts_in_full(policy, day, removals, it))
  spec recent = everything.filter(it => counts_in_full(policy, day, removals, it))
  claim (projects_edited(sample) > policy.free_guest_projects)
    == (projects_edited(recent) > policy.free_guest_projects)

  prove sample == found
  no_more_projects(found, recent)
  if found.size < enough_edits(policy) {
    no_more_projects(recent, found)
  } else {
    one_row_a_day(found, projects(found), policy, day)
    prove found.count(it => projects(found).has(project_of(it))) == found.size
  }
}

// The projects that were edited, once each.
spec fn projects(history: [Activity]) -> [(Text, Text)] {
  claim result.size == projects_edited(history)
  claim result.all_distinct(it => it)
  claim every it in history {
    if it.action is :edit { result.has(project_of(it)) }
  }

  claim every project in result {
    history.any(it => it.action is :edit and project_of(it) == project)
  }

  last = history.last() else return []
  earlier = history[..history.size - 1]
  is_new = last.action is :edit and not has_edit_of(earlier, last)
  if is_new { projects(earlier) + [project_of(last)] } else { projects(earlier) }
}

proof fn no_more_projects(some_of: [Activity], all_of: [Activity]) {
  require every it in some_of {
    if it.action is :edit { has_edit_of(all_of, it) }
  }

  claim projects_edited(some_of) <= projects_edited(all_of)

  pigeonhole(projects(some_of), it => it, projects(all_of))
}

// A project has at most one row for each day of the window.
proof fn one_row_a_day(found: [Activity], among: [(Text, Text)], policy: Policy, day: time.Date) {
  require found.all_distinct(it => (day_of(it.at), project_of(it)))
  require every it in found { is_recent(policy, day, it) }
  claim found.count(it => among.has(project_of(it))) <= policy.dormant_after_days * among.size

  last = among.last() else return
  earlier = among[..among.size - 1]
  one_row_a_day(found, earlier, policy, day)
  of_last = found.filter(it => project_of(it) == last)
  pigeonhole_in_range(of_last, it => day.day_number() - day_of(it.at), 0, policy.dormant_after_days)
}

// More removals never make someone billable, and nor does the shorter window that follows if they
// leave that person dormant for a day.
pub proof fn removals_never_raise_a_count(
  policy: Policy,
  shorter: Policy,
  day: time.Date,
  history: [Activity],
  removals: [Removal],
  more: [Removal],
) {
  require every it in removals { more.has(it) }
  require shorter.dormant_after_days <= policy.dormant_after_days
  require shorter.free_guest_projects == policy.free_guest_projects
  claim if class_of(shorter, day, history, more) is :full_member {
    class_of(policy, day, history, removals) is :full_member
  }

  claim if class_of(policy, day, history, removals) is :dormant {
    class_of(shorter, day, history, more) is :dormant
  }

  prove every it in history {
    if counts_in_full(shorter, day, more, it) { counts_in_full(policy, day, removals, it) }
  }

  no_more_projects(
    history.filter(it => counts_in_full(shorter, day, more, it)),
    history.filter(it => counts_in_full(policy, day, removals, it)),
  )
}

// Whatever the removals and the window, a day on which someone worked as a member is billable.
pub proof fn no_day_of_work_is_free(
  policy: Policy,
  day: time.Date,
  history: [Activity],
  removals: [Removal],
) {
  require history.any(it => it.role is :member and day_of(it.at) == day.day_number())
  claim class_of(policy, day, history, removals) is :full_member
}
