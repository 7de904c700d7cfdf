// Undoing changes, and what's proved about it.
part of ledger

// Undoes every trial whose time is up, the `canceled` change if it's pending, and all that relies
// on any of those. `why` is recorded for the canceled one.
pub fn Ledger.roll_back(edit self, now: Instant, canceled: Id? = none, why: Cause = :canceled) {
  claim @changes.size == (old @changes).size

  // Exactly those are undone, and every other change stays as it was.
  claim every id, was in old @changes {
    if has_to_go(was, now, canceled == id, @changes) {
      @changes[id].is_undone()
    } else {
      @changes[id].status == was.status
    }
  }

  claim every change in @changes { not change.is_overdue(now) }

  // A setting that no undone change had touched keeps its value.
  claim every name: Text {
    @settings.get(name) == (old @settings).get(name) or any id in 0..@changes.size {
      went((old @changes)[id], @changes[id]) and @changes[id].edits.has(name)
    }
  }

  // The others go back to what they were before the earliest undone change to them.
  claim every id in 0..@changes.size {
    every name, made in @changes[id].edits {
      if went((old @changes)[id], @changes[id]) {
        @settings.get(name) == made.before or any earlier in 0..id {
          went((old @changes)[earlier], @changes[earlier]) and @changes[earlier].edits.has(name)
        }
      }
    }
  }

  // Undoing a change never disturbs a setting of a later one that survives.
  claim every kept, change in @changes {
    every name, _ in change.edits {
      change.is_undone()
        or @settings.get(name) == (old @settings).get(name)
        or any later in kept + 1..@changes.size {
          went((old @changes)[later], @changes[later]) and @changes[later].edits.has(name)
        }
    }
  }

  // It's recorded if anything went, and the record names just what went and what survived.
  claim if any id, was in old @changes { went(was, @changes[id]) } {
    @rollbacks.last() is some(record)
      and @rollbacks == old @rollbacks + [record]
      and is_record_of(record, old @changes, @changes)
  } else {
    @rollbacks == old @rollbacks
  }

  // With a script, whatever is undone makes a run due.
  claim @runs == old @runs
  claim if @runs is not none and any id, was in old @changes { went(was, @changes[id]) } {
    @is_run_due()
  }

  undone = mark_undone(edit @changes, now, canceled, why)
  restore_all(edit @settings, @changes, undone)
  if record_of(@changes, undone, now.date) is some(record) { @rollbacks.push(record) }
}

pub spec fn is_record_of(record: Rollback, before: [Change], after: [Change]) -> Bool {
  before.size == after.size
    and (every id in record.undone { id < after.size })
    and (every id in record.survivors { id < after.size })
    and (every id, was in before { record.undone.has(id) == went(was, after[id]) })
    and every id, change in after {
      record.survivors.has(id)
        == (change.is_pending()
          or (change.is_permanent()
            and any earlier in 0..id { went(before[earlier], after[earlier]) }))
    }
}

spec fn went(was: Change, change: Change) -> Bool { was.is_pending() and change.is_undone() }

pub spec fn has_to_go(was: Change, now: Instant, is_canceled: Bool, changes: [Change]) -> Bool {
  was.is_pending()
    and (is_canceled
      or (was.status is :on_trial(deadline) and deadline.has_passed(now))
      or any need, _ in was.needs { need < changes.size and changes[need].is_undone() })
}

spec fn is_judged(
  was: Change,
  now: Instant,
  is_canceled: Bool,
  changes: [Change],
  change: Change,
) -> Bool {
  if has_to_go(was, now, is_canceled, changes) {
    change.is_undone()
  } else {
    change.status == was.status
  }
}

// Returns the changes that it has marked, in order.
fn mark_undone(edit changes: List<Change>, now: Instant, canceled: Id?, why: Cause) -> Set<Id> {
  proved require needs_are_earlier(changes)
  claim changes.size == (old changes).size
  claim every id, was in old changes {
    same_but_for_status(was, changes[id])
      and is_judged(was, now, canceled == id, changes, changes[id])
  }

  claim every id, was in old changes { result.has(id) == went(was, changes[id]) }
  claim every id in result { id < changes.size }

  var undone = Set<Id>()
  for id in 0..changes.size {
    invariant every other in 0..id {
      is_judged((old changes)[other], now, canceled == other, changes, changes[other])
    }

    if cause_to_undo(changes, id, now, canceled, why) is some(cause) {
      changes[id].status = :undone(cause)
      undone.add(id)
    }
  }

  undone
}

fn cause_to_undo(changes: [Change], id: Id, now: Instant, canceled: Id?, why: Cause) -> Cause? {
  require id < changes.size
  claim (result is not none) == has_to_go(changes[id], now, canceled == id, changes)

  change = changes[id]
  if not change.is_pending() { return none }
  if change.is_overdue(now) { return :expired }
  if canceled == id { return why }
  for need, _ in change.needs {
    if changes[need].is_undone() { return :relied_on(need) }
  }

  none
}

// The latest goes first, so that a setting ends up as it was before the earliest.
fn restore_all(edit settings: Settings, changes: [Change], undone: Set<Id>) {
  claim is_restored(old settings, settings, changes, undone, 0)

  for id in reverse 0..changes.size {
    invariant is_restored(old settings, settings, changes, undone, id)

    if undone.has(id) { restore(edit settings, changes[id].edits) }
  }
}

// Whether the undone changes from `first` on have been taken out of the settings.
spec fn is_restored(
  before: Settings,
  after: Settings,
  changes: [Change],
  undone: Set<Id>,
  first: Size,
) -> Bool {
  (every name: Text {
    after.get(name) == before.get(name)
      or any id in first..changes.size { undone.has(id) and changes[id].edits.has(name) }
  })
    and every id in first..changes.size {
      every name, made in changes[id].edits {
        not undone.has(id)
          or after.get(name) == made.before
          or any earlier in first..id { undone.has(earlier) and changes[earlier].edits.has(name) }
      }
    }
}

fn restore(edit settings: Settings, edits: Map<Text, Edit>) {
  claim every name: Text {
    if edits.get(name) is some(made) {
      settings.get(name) == made.before
    } else {
      settings.get(name) == (old settings).get(name)
    }
  }

  for name, made in edits { set(edit settings, name, made.before) }
}

// Returns none if nothing was undone.
fn record_of(changes: [Change], undone: Set<Id>, at: Moment) -> Rollback? {
  proved require every id in undone { id < changes.size }
  claim if result is some(record) {
    (any id in 0..changes.size { undone.has(id) })
      and (every id in record.undone { id < changes.size })
      and (every id in record.survivors { id < changes.size })
      and (every id in 0..changes.size { record.undone.has(id) == undone.has(id) })
      and every id, change in changes {
        record.survivors.has(id)
          == (change.is_pending()
            or (change.is_permanent() and any earlier in 0..id { undone.has(earlier) }))
      }
  } else {
    every id in 0..changes.size { not undone.has(id) }
  }

  ids = undone.keys()
  first = try ids.min()
  prove undone.has(first) and first < changes.size
  prove every later in first + 1..changes.size {
    any id in 0..later { undone.has(id) }
  }

  Rollback { at, undone: ids, survivors: survivors(changes, first) }
}

fn survivors(changes: [Change], first_undone: Id) -> List<Id> {
  claim every id in result { id < changes.size }
  claim every id, change in changes {
    result.has(id) == (change.is_pending() or (change.is_permanent() and id > first_undone))
  }

  var found = List<Id>()
  for id, change in changes {
    if change.is_pending() or (change.is_permanent() and id > first_undone) { found.push(id) }
  }

  found
}
