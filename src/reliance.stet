// Works out which pending changes a new one relies on, from the names and values in each.
import ./config { Values }
import ./definitions { Definitions }
import ./ledger { Change, Id, Ledger, Reason }
import ./terms { Term }

// Returns what a change to these values would rely on, leaving aside the `ignored` words.
pub fn find(ledger: Ledger, values: Values, ignored: [Text]) -> Map<Id, Reason> {
  claim every id in 0..ledger.changes.size {
    result.has(id) or not ledger.shares_a_setting(id, values)
  }

  Index.new(ledger, values).needs(ledger, values, ignored)
}

// What the pending changes have done to the configuration's names and values.
pub type Index {
  pub readonly definitions: Definitions,
  introduced: Map<Term, List<Id>> = Map(),  // Nothing offered it before these changes.
  given_up: Map<Term, List<Id>> = Map(),    // Nothing offered it after these.
  dropped: Map<Term, List<Id>> = Map(),     // These stopped using it.
  numbers: Set<(Id, Text, Text)> = Set(),   // Each bare number that one set, after its property.
}

// `values` has every edit that will be asked about.
pub fn Index.new(ledger: Ledger, values: Values) -> Index {
  var counts = Map<Term, Int>()
  for name, value in ledger.settings { tally(edit counts, terms.offered(name, value), 1) }

  // Going back through the pending changes shows what there was before each.
  var index = Index { definitions: Definitions.new(ledger, counts, values) }
  for id, change in reverse ledger.changes {
    if change.is_pending() { index.step_back(id, change, edit counts) }
  }

  index
}

fn tally(edit counts: Map<Term, Int>, counted: Set<Term>, step: Int) {
  for term in counted { counts.get_or_insert(term, 0) += step }
}

// Notes what the change did, and turns the counts from after it into those from before it.
fn Index.step_back(edit self, id: Id, change: Change, edit counts: Map<Term, Int>) {
  var gains = Map<Term, Int>()
  for name, made in change.edits {
    tally(edit gains, terms.offered(name, made.after), 1)
    tally(edit gains, terms.offered(name, made.before), -1)
    for term in terms.used(name, made.before).difference(terms.used(name, made.after)) {
      @dropped.get_or_insert(term, []).push_unique(id)
    }

    value = terms.without_comment(made.after else continue)
    if terms.is_number(value) { @numbers.add((id, copy terms.property(name), value)) }
  }

  for term, gain in gains {
    edit count = counts.get_or_insert(term, 0)
    if gain > 0 and count == gain { @introduced.get_or_insert(term, []).push(id) }
    if gain < 0 and count == 0 { @given_up.get_or_insert(term, []).push(id) }
    count -= gain
  }
}

// Like `find`, for some of the values that were indexed, in the ledger that was.
pub fn Index.needs(self, ledger: Ledger, values: Values, ignored: [Text]) -> Map<Id, Reason> {
  claim every id in 0..ledger.changes.size {
    result.has(id) or not ledger.shares_a_setting(id, values)
  }

  var needs = ledger.overlaps(values)
  for id, reason in @needs_by_words(ledger, values, ignored) { _ = needs.get_or_insert(id, reason) }
  @definitions.add_needs(edit needs, ledger, values, ignored)
  needs
}

fn Index.needs_by_words(self, ledger: Ledger, values: Values, ignored: [Text]) -> Map<Id, Reason> {
  var needs = Map<Id, Reason>(), gains = Map<Term, Int>()
  for name, value in values {
    before: Text? = ledger.settings.get(name)
    (offered, offered_before) = (terms.offered(name, value), terms.offered(name, before))
    tally(edit gains, offered, 1)
    tally(edit gains, offered_before, -1)

    used_before = terms.used(name, before)
    for term in terms.used(name, value) {
      // A setting that drops its port goes from using an address to having it.
      is_new = not used_before.has(term) or (offered.has(term) and not offered_before.has(term))
      if not (is_new or term.counts_when_repeated()) or term.is_among(ignored) { continue }
      for id in @introduced.get(term) else [] {
        if not @is_coincidence(id, name, term) {
          _ = needs.get_or_insert(id, :uses(term.spelling()))
        }
      }

      if not is_new { continue }
      for id in @given_up.get(term) else [] {
        _ = needs.get_or_insert(id, :reuses(term.spelling()))
      }
    }
  }

  for term, gain in gains {
    is_last_definition = term.is_definable() and gain < 0 and @definitions.count(term) == -gain
    if not is_last_definition or term.is_among(ignored) { continue }
    for id in @dropped.get(term) else [] { _ = needs.get_or_insert(id, :removes(term.spelling())) }
  }

  needs
}

// Two interfaces that are each given `mtu = 9000` don't need each other.
fn Index.is_coincidence(self, id: Id, name: Str, term: Term) -> Bool {
  term is :word(number) and @numbers.has((id, copy terms.property(name), number))
}
