// How one person is classed on one day.
import json { Json }
import time

pub type Role = member | guest
pub type Action = view | edit
pub type Label = Text where 1 <= it.size <= 200

// A view or an edit of a project. `role` is the person's role in that workspace at the time.
pub data Activity { at: Moment, workspace: Label, project: Label, role: Role, action: Action }
pub Activity is Json

// Two workspaces may each have a project with the same name.
fn Activity.shares_project(self, other: Activity) -> Bool {
  @workspace == other.workspace and @project == other.project
}

pub type Change = removed | made_guest

// A person's removal from a workspace, or from being a member of it. With no `workspace`, it's for
// all of the customer's.
pub data Removal { workspace: Label?, change: Change, at: Moment, reported_at: Moment }
pub Removal is Json

// What some removals apply to, as of one day: the activity from before these day numbers. A busy
// person's rows can be tested against it without going through the removals for each.
pub type Cutoff { everywhere: Int? = none, by_workspace: Map<Text, Int> = Map() }

pub fn Cutoff.new(removals: [Removal], day: time.Date) -> Cutoff {
  claim every it: Activity { result.applies_to(it) == any_applies(removals, day, it) }

  var cutoff = Cutoff {}
  for done, removal in removals {
    invariant every it: Activity {
      cutoff.applies_to(it) == any_applies(removals[..done], day, it)
    }

    if day_number(removal.at) > day.day_number() { continue }

    // It covers its own day, unless that's the one that's being classed.
    until = min(day_number(removal.at) + 1, day.day_number())
    if removal.workspace is some(workspace) {
      cutoff.by_workspace[workspace] = max(until, cutoff.by_workspace.get(workspace) else until)
    } else {
      cutoff.everywhere = max(until, cutoff.everywhere else until)
    }
  }

  cutoff
}

pub fn Cutoff.applies_to(self, activity: Activity) -> Bool {
  @applies_everywhere(activity.at)
    or (@by_workspace.get(activity.workspace) is some(until) and day_number(activity.at) < until)
}

pub fn Cutoff.applies_everywhere(self, at: Moment) -> Bool {
  @everywhere is some(until) and day_number(at) < until
}

fn day_number(at: Moment) -> Int { at.ms().floor_div(86_400_000) }

// These cancel all kinds of activity. The others only reduce a member's to a guest's view.
pub fn cancelling(removals: [Removal]) -> List<Removal> {
  claim every day: time.Date {
    every it: Activity {
      any_applies(result, day, it) == is_cancelled(removals, day, it)
    }
  }

  removals.filter(it => it.change is :removed)
}

pub type DormantAfterDays = Int where 1 <= it <= 365
pub type FreeGuestProjects = Int where 0 <= it <= 100

// The part of a contract that says who is billable.
pub data Policy { dormant_after_days: DormantAfterDays, free_guest_projects: FreeGuestProjects }

// Activity counts on a day if it happened in the window that ends with that day.
pub data Window { from: Moment, until: Moment }

pub fn Policy.window(self, day: time.Date) -> Window {
  until = day.start_of_day() + 24h
  Window { from: until - 24h * @dormant_after_days, until }
}

// Returns the policy to apply `days_later` than a day that was classed under `earlier`. If the
// terms have been changed to a longer window, it grows by a day each day, so that it never reaches
// back to activity that had stopped counting.
pub fn Policy.following(self, earlier: Policy, days_later: Size) -> Policy {
  Policy {
    ..self,
    dormant_after_days: min(@dormant_after_days, earlier.dormant_after_days + days_later),
  }
}

// Returns the policy to apply on `day` to someone who was last listed as dormant on `dormant_on`.
// Their window starts after that day, so a late report of what they did until then can't count.
pub fn Policy.after_dormancy(self, dormant_on: time.Date?, day: time.Date) -> Policy {
  require if dormant_on is some(was) { was < day } else { true }
  claim result.free_guest_projects == @free_guest_projects
  claim every it: Activity {
    is_recent(result, day, it) == (is_recent(self, day, it) and is_since(dormant_on, it))
  }

  was = dormant_on else return self
  Policy { ..self, dormant_after_days: min(@dormant_after_days, time.days_between(was, day)) }
}

// Whatever the terms become, the policy that follows doesn't start its window any sooner.
pub proof fn following_never_moves_a_window_back(
  earlier: Policy,
  agreed: Policy,
  was: time.Date,
  day: time.Date,
) {
  require was < day
  claim earlier.window(was).from
    <= agreed.following(earlier, time.days_between(was, day)).window(day).from
}

// Someone who was dormant stays so until they do something, if the two days' windows start in
// order. `State.rules` has saved days do that.
pub proof fn dormant_while_windows_move_forward(
  earlier: Policy,
  later: Policy,
  was: time.Date,
  day: time.Date,
  history: [Activity],
  removals: [Removal],
) {
  require was < day and earlier.window(was).from <= later.window(day).from
  claim if classify(earlier, was, history, removals).class is :dormant
      and classify(later, day, history, removals).class is not :dormant {
    history.any(it => was.start_of_day() + 24h <= it.at < day.start_of_day() + 24h)
  }
}

pub type Class = full_member | free_guest | dormant

// `evidence` is the activity that made the person billable, so only a full member has any.
pub data Standing { class: Class, evidence: List<Activity> = [] }
  where (class is :full_member) == (evidence.size > 0)

// `history` and `removals` are the person's in all of a customer's workspaces, in any order.
pub fn classify(
  policy: Policy,
  day: time.Date,
  history: [Activity],
  removals: [Removal],
) -> Standing {
  claim result.class == class_of(policy, day, history, removals)

  // Nobody is billed on evidence that's made up, stale, from a later day, cancelled or reduced,
  claim every shown in result.evidence {
    history.has(shown) and counts_in_full(policy, day, removals, shown)
  }

  // or on evidence that wouldn't be enough by itself.
  claim if result.class is :full_member {
    result.evidence.any(it => it.role is :member)
      or projects_edited(result.evidence) > policy.free_guest_projects
  }

  window = policy.window(day)
  removed = Cutoff(cancelling(removals), day)
  counting =
    history.filter(it => window.from <= it.at < window.until and not removed.applies_to(it))
  prove counting == history.filter(it => counts_at_all(policy, day, removals, it))
  if counting.is_empty() { return Standing { class: :dormant } }

  // What's been reduced to a guest's view can't make them billable.
  any_change = Cutoff(removals, day)
  in_full = counting.filter(it => it.role is :guest or not any_change.applies_to(it))
  prove in_full == counting.filter(it => counts_in_full(policy, day, removals, it))
  proof filtering_twice(policy, day, history, removals)
  if in_full.filter(it => it.role is :member).max_by(it => it.at) is some(latest) {
    return Standing { class: :full_member, evidence: [latest] }
  }

  edits = one_edit_per_project(in_full, at_most: policy.free_guest_projects + 1)
  if edits.size <= policy.free_guest_projects { return Standing { class: :free_guest } }
  Standing { class: :full_member, evidence: edits }
}

proof fn filtering_twice(policy: Policy, day: time.Date, history: [Activity], removals: [Removal]) {
  spec counting = history.filter(it => counts_at_all(policy, day, removals, it))
  claim counting.filter(it => counts_in_full(policy, day, removals, it))
    == history.filter(it => counts_in_full(policy, day, removals, it))

  if history.size > 0 {
    filtering_twice(policy, day, history[..history.size - 1], removals)
  }
}

fn one_edit_per_project(history: [Activity], at_most: Size) -> List<Activity> {
  claim result.size == min(projects_edited(history), at_most)
  claim result.size == projects_edited(result)
  claim every found in result { history.has(found) }

  var edits = List<Activity>()
  for done, activity in history {
    invariant every found in edits { found.action is :edit and history[..done].has(found) }
    invariant edits.size == at_most or every earlier in history[..done] {
      if earlier.action is :edit { has_edit_of(edits, earlier) }
    }

    if activity.action is not :edit or edits.size == at_most { continue }
    if not edits.any(it => it.shares_project(activity)) { edits.push(activity) }
  }

  edits
}

// The class that README.md's table gives.
pub spec fn class_of(
  policy: Policy,
  day: time.Date,
  history: [Activity],
  removals: [Removal],
) -> Class {
  if not history.any(it => counts_at_all(policy, day, removals, it)) { return :dormant }
  is_billable = history.any(it => counts_in_full(policy, day, removals, it) and it.role is :member)
    or projects_edited(history.filter(it => counts_in_full(policy, day, removals, it)))
      > policy.free_guest_projects

  if is_billable { :full_member } else { :free_guest }
}

// The number of a moment's UTC day. Only claims use this, and the code has `day_number`.
pub spec fn day_of(at: Moment) -> Int { at.ms().floor_div(86_400_000) }

// Whether the activity is in the window that ends with `day`.
pub spec fn is_recent(policy: Policy, day: time.Date, activity: Activity) -> Bool {
  days_ago = day.day_number() - day_of(activity.at)
  0 <= days_ago < policy.dormant_after_days
}

// Whether the removal bears on the activity when `day` is classed. Only their UTC days matter. If
// it does, `removed` *cancels* the activity, and `made_guest` *reduces* a member's to a guest's
// view.
pub spec fn applies(removal: Removal, day: time.Date, activity: Activity) -> Bool {
  done_on = day_of(activity.at)
  (removal.workspace is none or removal.workspace == some(activity.workspace))
    and done_on < day.day_number()
    and done_on <= day_of(removal.at) <= day.day_number()
}

pub spec fn any_applies(removals: [Removal], day: time.Date, activity: Activity) -> Bool {
  removals.any(it => applies(it, day, activity))
}

pub spec fn is_cancelled(removals: [Removal], day: time.Date, activity: Activity) -> Bool {
  removals.any(it => it.change is :removed and applies(it, day, activity))
}

// Whether it keeps them from being dormant, if only as a guest's view.
pub spec fn counts_at_all(
  policy: Policy,
  day: time.Date,
  removals: [Removal],
  activity: Activity,
) -> Bool {
  is_recent(policy, day, activity) and not is_cancelled(removals, day, activity)
}

// Whether it counts as what it was. Being made a guest leaves what they did as one alone.
pub spec fn counts_in_full(
  policy: Policy,
  day: time.Date,
  removals: [Removal],
  activity: Activity,
) -> Bool {
  counts_at_all(policy, day, removals, activity)
    and not (activity.role is :member and any_applies(removals, day, activity))
}

// Whether the activity came after the whole of the dormant day, if there was one.
pub spec fn is_since(dormant_on: time.Date?, activity: Activity) -> Bool {
  was = dormant_on else return true
  day_of(activity.at) > was.day_number()
}

// How many different projects were edited.
pub spec fn projects_edited(history: [Activity]) -> Int {
  claim 0 <= result <= history.size

  last = history.last() else return 0
  earlier = history[..history.size - 1]
  is_new = last.action is :edit and not has_edit_of(earlier, last)
  projects_edited(earlier) + if is_new { 1 } else { 0 }
}

pub spec fn has_edit_of(history: [Activity], other: Activity) -> Bool {
  history.any(
    it => it.action is :edit and it.workspace == other.workspace and it.project == other.project
  )
}
