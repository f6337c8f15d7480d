// Classes a person from what's stored about them, by reading only the rows that can matter.
part history_proofs

import time
import server/store
import ./recording { has_removals, is_stored }
import ./standing {
  Activity, Cutoff, Policy, Removal, Standing, any_applies, applies, cancelling, class_of, classify,
  counts_in_full, day_of, has_edit_of, is_cancelled, is_recent, is_since, projects_edited,
}
import ./state {
  ActivityKey, ActivityKind, Person, PersonKey, RemovalKey, State, activity_key, kind_of,
  removal_key,
}

// Returns none for a day before the person's first activity.
pub fn standing_of(
  state: State,
  whose: PersonKey,
  person: Person,
  policy: Policy,
  day: time.Date,
) -> Standing? {
  claim (result is none) == (day < person.first_day)

  // Only a few rows are read, but the class is the one that all of their activity and removals
  // would give, in the part of the window that follows the last day to list them as dormant.
  claim every dormant_on: time.Date? {
    if was_last_dormant_on(whose, policy, day, dormant_on)
        and result is some(found)
        and policy.after_dormancy(dormant_on, day) returns own {
      every everything: List<Activity> {
        every reported: List<Removal> {
          if is_readable(state, whose, day, everything) and has_removals(state, whose, reported) {
            found.class == class_of(own, day, everything, reported)
          }
        }
      }
    }
  }

  // Nobody is billed on what they did before they were dormant,
  claim every dormant_on: time.Date? {
    if was_last_dormant_on(whose, policy, day, dormant_on) and result is some(found) {
      every shown in found.evidence { is_since(dormant_on, shown) }
    }
  }

  // or on what any removal has cancelled or reduced.
  claim every reported: List<Removal> {
    if result is some(found) and is_in_order(whose, day) and has_removals(state, whose, reported) {
      every shown in found.evidence { counts_in_full(policy, day, reported, shown) }
    }
  }

  if day < person.first_day { return none }
  removals = removals_in_window(state, whose, policy, day)

  // Nearly everyone is either dormant anyway, or wasn't on any day in the window.
  usual = standing_since(state, whose, policy, day, removals, none)
  if usual.class is :dormant { return usual }
  dormant_on = last_dormant_day(state, whose, policy, day) else return usual
  standing_since(state, whose, policy, day, removals, dormant_on)
}

// A removal from before the window, or after the day, has no bearing on it.
pub fn removals_in_window(
  state: State,
  whose: PersonKey,
  policy: Policy,
  day: time.Date,
) -> List<Removal> {
  claim every reported: List<Removal> {
    if is_in_order(whose, day) and has_removals(state, whose, reported) {
      have_same_effect(result, reported, policy, day)
    }
  }

  since = time.date(policy.window(day).from)
  found = if state.last_removed.get(whose) is some(last) and since <= last {
    state.removals.all().from((whose.0, whose.1, since)).through((whose.0, whose.1, day)).to_list()
  } else {
    []
  }

  removals = found.map(row => row.1)
  prove every reported: List<Removal> {
    if is_in_order(whose, day) and has_removals(state, whose, reported) {
      have_same_effect(removals, reported, policy, day)
    }
  } by {
    prove has_dates_in_order(whose, since, day)
    window_has_every_effect(state, whose, policy, day, found, reported)
  }

  removals
}

// Returns the latest earlier day in the window to list the person as dormant, under any contract.
// That day may still be closing, but its entries are already final.
pub fn last_dormant_day(
  state: State,
  whose: PersonKey,
  policy: Policy,
  day: time.Date,
) -> time.Date? {
  since = time.date(policy.window(day).from)
  (customer, address) = whose
  listed = state.entries.all_with_key(it => it.dormant, address).from((customer, since))
  (_, was, _) = try listed.before((customer, day)).reversed().limit(1).keys().first()
  was
}

fn standing_since(
  state: State,
  whose: PersonKey,
  policy: Policy,
  day: time.Date,
  removals: [Removal],
  dormant_on: time.Date?,
) -> Standing {
  claim if policy.after_dormancy(dormant_on, day) returns own {
    every everything: List<Activity> {
      every reported: List<Removal> {
        if is_readable(state, whose, day, everything)
            and have_same_effect(removals, reported, policy, day) {
          result.class == class_of(own, day, everything, reported)
        }
      }
    }
  }

  claim every shown in result.evidence {
    is_since(dormant_on, shown) and counts_in_full(policy, day, removals, shown)
  }

  own = policy.after_dormancy(dormant_on, day)
  prove every everything: List<Activity> {
    every reported: List<Removal> {
      if have_same_effect(removals, reported, policy, day) {
        class_of(own, day, everything, removals) == class_of(own, day, everything, reported)
      }
    }
  } by {
    same_effect_same_class(policy, own, day, everything, removals, reported)
  }

  classify(own, day, relevant_activity(state, whose, own, day, removals), removals)
}

// Returns roughly the most rows that are read to class this person. Each workspace that they've
// left may have some to pass over on every day.
pub fn rows_to_class(state: State, whose: PersonKey, policy: Policy, day: time.Date) -> Int {
  removals = removals_in_window(state, whose, policy, day)
  workspaces = Set.of(removals.filter_map(it => it.workspace)).size
  enough_edits(policy) + removals.size + workspaces * policy.dormant_after_days * rows_between_skips
}

// The most rows that are needed to class one person. A project has at most one row a day, so this
// many edits have to include a project too many.
fn enough_edits(policy: Policy) -> Int {
  policy.dormant_after_days * policy.free_guest_projects + 1
}

// Returns as much of a person's activity as `classify` needs to class them on `day`. How much is
// read depends on the policy and their removals, and not on how busy they were.
fn relevant_activity(
  state: State,
  whose: PersonKey,
  policy: Policy,
  day: time.Date,
  removals: [Removal],
) -> List<Activity> {
  claim every everything: List<Activity> {
    if is_readable(state, whose, day, everything) {
      class_of(policy, day, result, removals) == class_of(policy, day, everything, removals)
    }
  }

  // Any activity of an earlier kind here makes the later kinds irrelevant.
  as_member = latest_of_kind(state, whose, policy, day, :as_member, removals, limit: 1)
  prove every everything: List<Activity> {
    if is_readable(state, whose, day, everything) and not as_member.is_empty() {
      everything.has(as_member[0])
        and as_member[0].role is :member
        and counts_in_full(policy, day, removals, as_member[0])
    }
  }

  if not as_member.is_empty() { return as_member }

  removed = cancelling(removals)
  enough = enough_edits(policy)
  edits = latest_of_kind(state, whose, policy, day, :guest_edit, removed, enough)
  prove every everything: List<Activity> {
    if is_readable(state, whose, day, everything) {
      (projects_edited(edits.filter(it => counts_in_full(policy, day, removals, it)))
          > policy.free_guest_projects)
        == (projects_edited(everything.filter(it => counts_in_full(policy, day, removals, it)))
          > policy.free_guest_projects)
    }
  } by {
    sample_has_enough_projects(edits, everything, policy, day, removals, removed)
  }

  if not edits.is_empty() { return edits }

  views = latest_of_kind(state, whose, policy, day, :guest_view, removed, limit: 1)
  prove every everything: List<Activity> {
    if is_readable(state, whose, day, everything) {
      projects_edited(views.filter(it => counts_in_full(policy, day, removals, it))) == 0
    }
  } by {
    prove is_sample(views, everything, policy, day, :guest_view, removed, 1)
    prove every it in views { it.action is :view }
    no_more_projects(views.filter(it => counts_in_full(policy, day, removals, it)), [])
  }

  if not views.is_empty() or removals.all(it => it.change is :removed) { return views }

  // What they did before they were made a guest still keeps them from being dormant.
  reduced = latest_of_kind(state, whose, policy, day, :as_member, removed, limit: 1)
  prove every everything: List<Activity> {
    if is_readable(state, whose, day, everything) {
      reduced.filter(it => counts_in_full(policy, day, removals, it)).is_empty()
    }
  }

  reduced
}

// Leaves out the activity that any of `removals` applies to.
fn latest_of_kind(
  state: State,
  whose: PersonKey,
  policy: Policy,
  day: time.Date,
  kind: ActivityKind,
  removals: [Removal],
  limit: Int,
) -> List<Activity> {
  require 1 <= limit <= 100_000
  claim every everything: List<Activity> {
    if is_readable(state, whose, day, everything) {
      is_sample(result, everything, policy, day, kind, removals, limit)
    }
  }

  rows = latest_rows(state, whose, policy, day, kind, removals, :up_to(limit))
  found = rows.map(row => row.1)
  prove every everything: List<Activity> {
    if is_readable(state, whose, day, everything) {
      is_sample(found, everything, policy, day, kind, removals, limit)
    }
  } by {
    rows_are_a_sample(state, whose, policy, day, kind, removals, limit, rows, everything)
  }

  found
}

// Which of the rows that it finds a walk returns.
pub type Wanted = up_to(Int) | one_per_workspace

// Returns the person's rows of this kind in the window, latest first, leaving out those that any of
// `removals` applies to.
pub fn latest_rows(
  state: State,
  whose: PersonKey,
  policy: Policy,
  day: time.Date,
  kind: ActivityKind,
  removals: [Removal],
  wanted: Wanted,
) -> List<(ActivityKey, Activity)> {
  spec sought = Sought { whose, policy, day, kind, removals }
  spec is_sound = is_in_order(whose, day) and is_under_own_keys(state, whose)
  spec wants_every_row = is_sound and wanted is :up_to(_)
  claim if is_sound { are_sought(state, sought, result) }
  claim if is_sound and wanted is :up_to(limit) and result.size < limit {
    misses_only(state, sought, result, _ => false)
  }

  cutoff = Cutoff(removals, day)
  var found = List<(ActivityKey, Activity)>(), workspaces = Set<Text>(), resume: ActivityKey? = none
  loop {
    invariant if is_sound { are_sought(state, sought, found) }
    invariant if is_sound {
      every (key, _) in found { not is_before(key, resume) }
    }

    invariant if wants_every_row {
      misses_only(state, sought, found, key => is_before(key, resume))
    }

    var passed = 0
    for row in latest_first(state, whose, policy, day, kind, resume.take()) {
      invariant resume is none
      invariant if is_sound { are_sought(state, sought, found) }
      invariant if wants_every_row {
        misses_only(state, sought, found, key => _rest.rows_left().has(key))
      }

      invariant if is_sound {
        every (key, _) in found {
          every next: ActivityKey {
            if _rest.rows_left().has(next) { next < key }
          }
        }
      }

      (key, activity) = (row.key(), row.value())
      prove if is_sound {
        state.activity.row(key) == some(activity) and is_in_window(sought, key)
      }

      if cutoff.applies_everywhere(activity.at) {
        prove every other: ActivityKey {
          if is_sound
              and other < key
              and is_in_window(sought, other)
              and state.activity.row(other) is some(it) {
            cutoff.applies_everywhere(it.at) and cutoff.applies_to(it)
          }
        } by {
          keys_go_by_day(state, sought, other, key)
        }

        return found
      }

      if cutoff.applies_to(activity)
          or (wanted is :one_per_workspace and not workspaces.add(activity.workspace)) {
        passed += 1
        if passed < rows_between_skips { continue }
        prove every other: ActivityKey {
          if wants_every_row and other < key and is_sought(state, sought, other) {
            other < start_of_workspace(key)
          }
        } by {
          skips_nothing_sought(state, sought, other, key)
        }

        prove if is_sound {
          every (earlier, _) in found { key < earlier }
        }

        prove every other: ActivityKey {
          if key < other { not (other < start_of_workspace(key)) }
        }

        resume = start_of_workspace(key)
        break
      }

      found.push((key, activity))
      if wanted is :up_to(limit) and found.size >= limit { return found }
    }

    if resume is none { return found }
  }
}

// Walks the person's rows of this kind in the window, or just those before the key `resume`.
fn latest_first(
  state: State,
  whose: PersonKey,
  policy: Policy,
  day: time.Date,
  kind: ActivityKind,
  resume: ActivityKey?,
) -> store.Iter<ActivityKey, Activity, store.OnDisk> {
  state.activity.all()
    .from((whose.0, whose.1, kind.name, time.date(policy.window(day).from)))
    .through((whose.0, whose.1, kind.name, day))
    .before(resume)
    .reversed()
}

// How many unwanted rows a walk passes over before it skips. A skip starts a new walk, which costs
// about as much as reading this many.
const rows_between_skips = 16

// Returns a key that's just before the day's rows for this workspace. If one of them isn't
// wanted, nor are the rest, so a walk can skip them.
fn start_of_workspace(key: ActivityKey) -> ActivityKey { (key.0, key.1, key.2, key.3, key.4, "") }
