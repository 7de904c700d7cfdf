// The record of every change, and the rules for when one is kept and when it's undone.
part rollback, runs

import json { Json }
import ./config { Settings, Values, set }
import ./deadline { Deadline, Instant }
import ./layout { Layout }

// A change's position in the ledger. Change 0 stands for the configuration as it was first found.
pub type Id = Size

pub type Status =
  | on_trial(Deadline)
  | held  // It needs no more confirming, but it relies on a change that isn't permanent yet.
  | permanent
  | undone(Cause)

pub type Cause = expired | canceled | relied_on(Id) | not_applied(Fault)

// Why a change relies on an earlier one.
pub type Reason =
  // Both change this setting.
  | same_setting(Text)
  // It uses a name, an address or a value that the other introduced.
  | uses(Text)
  // It uses one that the other gave up, and would take back if it were undone.
  | reuses(Text)
  // It removes a name or an address that the other would go back to using if it were undone.
  | removes(Text)
  // Its author said so, by `--needs`.
  | declared
  // It leaves a name or an address in use that would have no definition without the other.
  | kept_defined(Text)

// A setting's value is none while it doesn't exist.
pub data Edit { before: Text?, after: Text? }

pub data Change {
  author: Text,
  made_at: Moment,
  edits: Map<Text, Edit>,
  needs: Map<Id, Reason>,
  status: Status,
}

pub fn Change.is_pending(self) -> Bool { @status is :on_trial(_) | :held }

pub fn Change.is_permanent(self) -> Bool { @status is :permanent }

pub fn Change.is_undone(self) -> Bool { @status is :undone(_) }

// A trial that repeats a pending value has an edit for it, but doesn't alter it.
pub fn Change.alters(self, name: Str) -> Bool {
  not @is_undone() and @edits.get(name) is some(made) and made.before != made.after
}

pub fn Change.is_overdue(self, now: Instant) -> Bool {
  @status is :on_trial(deadline) and deadline.has_passed(now)
}

// One occasion on which changes were undone. The survivors are the other changes that were pending
// then, and those that were made after one of the undone.
pub data Rollback { at: Moment, undone: List<Id>, survivors: List<Id> }

pub type Ledger {
  pub readonly settings: Settings,  // What the configuration has now, trials included.
  pub readonly changes: List<Change>,
  pub readonly rollbacks: List<Rollback> = [],

  // Where the file differs from the settings because its writer may not have finished.
  pub readonly unfinished: Values = Map(),

  pub readonly layout: Layout? = none,   // Older builds didn't keep this.
  pub readonly runs: Runs? = none,       // Only while the folder has a script.
  pub readonly set_aside: Runs? = none,  // What `runs` was when the script went, until it's back.
  pub readonly comebacks: Size = 0,      // How often the script has come back to find a run due.
}
  // A change only relies on earlier ones, so reliance never goes in a circle.
  claim every id, change in @changes {
    every need, _ in change.needs { need < id }
  }

  // Nothing is permanent unless all that it relies on is.
  claim every change in @changes {
    if change.is_permanent() {
      every need, _ in change.needs { need < @changes.size and @changes[need].is_permanent() }
    }
  }

  // Nothing survives a change that it relies on.
  claim every change in @changes {
    if not change.is_undone() {
      every need, _ in change.needs { need < @changes.size and not @changes[need].is_undone() }
    }
  }

  // Nothing stays held once all that it relies on is permanent.
  claim every change in @changes {
    if change.status is :held {
      not every need, _ in change.needs { need < @changes.size and @changes[need].is_permanent() }
    }
  }

  // A change relies on each earlier one to the same setting that's still pending.
  // allow(slow-guard): the inner loops only run for the few changes that are pending.
  claim every id, earlier in @changes {
    if earlier.is_pending() {
      every later in id + 1..@changes.size {
        @changes[later].needs.has(id)
          or every name, _ in @changes[later].edits { not earlier.edits.has(name) }
      }
    }
  }

  // A rollback only names changes that exist.
  claim every rollback in @rollbacks {
    (every id in rollback.undone { id < @changes.size })
      and every id in rollback.survivors { id < @changes.size }
  }

  // No change counts as loaded before it has been made.
  claim if (@runs else @set_aside) is some(runs) {
    runs.loaded.changes <= @changes.size
      and runs.loaded.rollbacks <= @rollbacks.size
      and runs.loaded.comebacks <= @comebacks
      and runs.before_comeback <= @changes.size
  }

  // The script is never both there and away.
  claim @runs is none or @set_aside is none

  // A trial that hasn't been applied stays on trial, or is undone.
  claim every method {
    every id, was in (old self).changes {
      if was.status is :on_trial(_) and not (old self).is_applied(id) {
        @changes[id].status is :on_trial(_) | :undone(_)
      }
    }
  }

  // A script that has gone is remembered, with what it hadn't loaded and all that happens since.
  claim every method {
    if (old @runs else old @set_aside) is not none and @runs is none {
      @set_aside is not none
        and @is_behind()
          == ((old self).is_behind()
            or @changes.size != (old @changes).size
            or @rollbacks.size != (old @rollbacks).size)
    }
  }

  // A change that's permanent or undone stays so, and the rest only ever change their status.
  claim every method { continues((old self).changes, @changes) }

spec fn continues(before: [Change], after: [Change]) -> Bool {
  before.size <= after.size and every id, was in before {
    same_but_for_status(was, after[id]) and (was.is_pending() or after[id].status == was.status)
  }
}

spec fn same_but_for_status(first: Change, second: Change) -> Bool {
  identical(first.edits, second.edits) and identical(first.needs, second.needs)
}

pub Ledger is Json {
  is_saved = true
  omits_defaults = true
}

pub fn Ledger.new(take settings: Settings, now: Moment) -> Ledger {
  original = Change { author: "", made_at: now, edits: Map(), needs: Map(), status: :permanent }
  Ledger { settings, changes: [original] }
}

pub fn Ledger.is_pending(self, id: Int) -> Bool {
  0 <= id < @changes.size and @changes[id].is_pending()
}

// Returns none unless the change is on trial.
pub fn Ledger.deadline(self, id: Int) -> Deadline? {
  if (try @changes.get(id)).status is :on_trial(deadline) { deadline } else { none }
}

// Whether the trial has less time left than it had in the `earlier` ledger.
pub fn Ledger.ends_sooner(self, earlier: Ledger, id: Int, now: Instant) -> Bool {
  @deadline(id) is some(deadline)
    and earlier.deadline(id) is some(was)
    and (deadline.time_left(now) else 0s) < (was.time_left(now) else 0s)
}

pub fn Ledger.pending(self) -> List<Id> {
  var ids = List<Id>()
  for id, change in @changes {
    if change.is_pending() { ids.push(id) }
  }

  ids
}

// The names of the settings that may yet be changed back.
pub fn Ledger.unsettled(self) -> Set<Text> {
  Set.of(@pending().flat_map(id => @changes[id].edits.keys()))
}

pub fn Ledger.settings_in_file(self) -> Settings {
  var settings = copy @settings
  for name, value in @unfinished { set(edit settings, name, value) }
  settings
}

pub fn Ledger.set_unfinished(edit self, take values: Values) {
  @unfinished = values
  @unfinished.retain((name, value) => @settings.get(name) != value)
}

pub fn Ledger.set_layout(edit self, take layout: Layout) { @layout = layout }

// A change that hasn't been made yet.
pub data Proposal {
  author: Text,
  made_at: Moment,
  values: Values,
  needs: Map<Id, Reason> = Map(),
  deadline: Deadline?,  // Without one, it needs no confirming.
}

// Makes the change. Besides what it's known to need, it relies on each pending change to any of the
// same settings.
pub fn Ledger.add(edit self, proposal: Proposal) -> Id {
  require every need, _ in proposal.needs { @is_pending(need) }
  claim result == (old @changes).size and @changes.size == result + 1
  claim every id, was in old @changes { @changes[id].status == was.status }
  claim every need, _ in proposal.needs { @changes[result].needs.has(need) }
  claim every need, _ in @changes[result].needs {
    proposal.needs.has(need) or (old self).shares_a_setting(need, proposal.values)
  }

  claim if proposal.deadline is some(deadline) { @changes[result].status == :on_trial(deadline) }

  // With a script, it has yet to be applied.
  claim @runs == old @runs
  claim if @runs is not none { @is_run_due() and not @is_applied(result) }

  // It sets just the values that it's given, and remembers what each was before.
  claim every name: Text {
    if proposal.values.has(name) {
      @settings.get(name) == proposal.values[name]
        and @changes[result].edits.get(name) is some(made)
        and made.before == (old @settings).get(name)
    } else {
      @settings.get(name) == (old @settings).get(name) and not @changes[result].edits.has(name)
    }
  }

  var needs = @overlaps(proposal.values)
  for need, reason in proposal.needs { needs[need] = reason }

  edits = apply(edit @settings, proposal.values)
  status: Status = if proposal.deadline is some(deadline) {
    :on_trial(deadline)
  } else if needs.is_empty() {
    :permanent
  } else {
    :held
  }

  @changes.push(Change { author: proposal.author, made_at: proposal.made_at, edits, needs, status })
  @changes.size - 1
}

fn apply(edit settings: Settings, values: Values) -> Map<Text, Edit> {
  claim every name: Text {
    if values.has(name) {
      settings.get(name) == values[name]
        and result.get(name) is some(made)
        and made.before == (old settings).get(name)
    } else {
      settings.get(name) == (old settings).get(name) and not result.has(name)
    }
  }

  var edits = Map<Text, Edit>()
  for name, value in values {
    invariant every other: Text {
      if values.has(other) and not _rest.has(other) {
        settings.get(other) == values[other]
          and edits.get(other) is some(made)
          and made.before == (old settings).get(other)
      } else {
        settings.get(other) == (old settings).get(other) and not edits.has(other)
      }
    }

    edits[name] = Edit { before: settings.get(name), after: value }
    set(edit settings, name, value)
  }

  edits
}

// Returns the pending changes to any of these settings.
pub fn Ledger.overlaps(self, values: Values) -> Map<Id, Reason> {
  claim every id, _ in result { @shares_a_setting(id, values) }
  claim every id, earlier in @changes {
    if earlier.is_pending() {
      result.has(id) or every name, _ in values { not earlier.edits.has(name) }
    }
  }

  var found = Map<Id, Reason>()
  for id, earlier in @changes {
    if earlier.is_pending() and shared_setting(earlier.edits, values) is some(name) {
      found[id] = :same_setting(name)
    }
  }

  found
}

pub spec fn Ledger.shares_a_setting(self, id: Int, values: Values) -> Bool {
  @is_pending(id) and any name, _ in values { @changes[id].edits.has(name) }
}

fn shared_setting(edits: Map<Text, Edit>, values: Values) -> Text? {
  claim if result is some(name) { values.has(name) and edits.has(name) }
  claim if result is none {
    every name, _ in values { not edits.has(name) }
  }

  for name, _ in values {
    if edits.has(name) { return name }
  }

  none
}

// Confirms a trial if it has been applied and there's still time, and makes permanent whatever was
// only waiting for that.
pub fn Ledger.confirm(edit self, id: Id, now: Instant) {
  require id < @changes.size
  claim identical(@settings, old @settings) and @changes.size == (old @changes).size

  // A confirmation in time of an applied trial always wins, and any other changes nothing.
  claim if (old @changes)[id].status is :on_trial(deadline)
      and not deadline.has_passed(now)
      and (old self).is_applied(id) {
    @changes[id].status is :held | :permanent
  } else {
    identical(self, old self)
  }

  claim @runs == old @runs and @rollbacks == old @rollbacks

  // It doesn't confirm anyone else's trial, and undoes nothing.
  claim every other, was in old @changes {
    other == id
      or @changes[other].status == was.status
      or (was.status is :held and @changes[other].is_permanent())
  }

  if @changes[id].status is not :on_trial(_)
      or @changes[id].is_overdue(now)
      or not @is_applied(id) {
    return
  }

  @changes[id].status = :held
  release_held(edit @changes)
}

// Gives a trial a new deadline, if there's still time.
pub fn Ledger.extend(edit self, id: Id, deadline: Deadline, now: Instant) {
  require id < @changes.size

  // In time, it replaces that one deadline. Otherwise it changes nothing.
  claim if (old @changes)[id].status is :on_trial(was) and not was.has_passed(now) {
    identical(@changes[id], Change { ..(old @changes)[id], status: :on_trial(deadline) })
  } else {
    identical(self, old self)
  }

  claim identical(self, Ledger { ..old self, changes: @changes })
  claim @changes.size == (old @changes).size
  claim every other, was in old @changes { other == id or identical(@changes[other], was) }

  if @changes[id].status is :on_trial(_) and not @changes[id].is_overdue(now) {
    @changes[id].status = :on_trial(deadline)
  }
}

spec fn needs_are_earlier(changes: [Change]) -> Bool {
  every id, change in changes {
    every need, _ in change.needs { need < id }
  }
}

spec fn is_free(changes: [Change], change: Change) -> Bool {
  every need, _ in change.needs { need < changes.size and changes[need].is_permanent() }
}

spec fn is_released(was: Change, changes: [Change], change: Change) -> Bool {
  if was.status is :held and is_free(changes, was) {
    change.is_permanent()
  } else {
    change.status == was.status
  }
}

// One pass is enough, since a change comes after all that it relies on.
fn release_held(edit changes: List<Change>) {
  proved require needs_are_earlier(changes)
  claim changes.size == (old changes).size
  claim every id, was in old changes {
    same_but_for_status(was, changes[id]) and is_released(was, changes, changes[id])
  }

  for id in 0..changes.size {
    if changes[id].status is :held
        and changes[id].needs.all((need, _) => changes[need].is_permanent()) {
      changes[id].status = :permanent
    }
  }
}
