// A name can have several definitions, as a prefix list has a line for each entry, and so can an
// address that's being moved. While it's in use it has to keep one of them, whichever pending
// changes are undone.
import ./config { Values }
import ./ledger { Edit, Id, Ledger, Reason }
import ./terms { Term }

pub type Definitions {
  counts: Map<Term, Int>,          // How many settings offer each term now.
  owed: Map<Term, Map<Text, Id>>,  // Those that are only sure to stay if this change does.
  // For the terms at risk, the settings that do or may use each.
  users: Map<Term, Set<Text>> = Map(),
}

// The settings that start and stop defining a term.
type Turnover { added: List<Text> = [], removed: Set<Text> = Set() }

fn turnovers(edits: Map<Text, Edit>) -> Map<Term, Turnover> {
  var found = Map<Term, Turnover>()
  for name, made in edits {
    (before, after) = (terms.defined(name, made.before), terms.defined(name, made.after))
    for term in after.difference(before) { found.get_or_insert(term, Turnover {}).added.push(name) }
    for term in before.difference(after) {
      found.get_or_insert(term, Turnover {}).removed.add(name)
    }
  }

  found
}

fn edits_for(ledger: Ledger, values: Values) -> Map<Text, Edit> {
  var edits = Map<Text, Edit>()
  for name, after in values {
    edits[name] = Edit { before: ledger.settings.get(name), after }
  }

  edits
}

// `values` has every edit that will be asked about.
pub fn Definitions.new(ledger: Ledger, take counts: Map<Term, Int>, values: Values) -> Definitions {
  var definitions = Definitions { counts, owed: owed_to_pending(ledger) }, at_risk = Set<Term>()
  for term, turnover in turnovers(edits_for(ledger, values)) {
    has_several = definitions.count(term) + turnover.added.size > 1
    if has_several
        and not turnover.removed.is_empty()
        and not definitions.keeps_one(term, turnover) {
      at_risk.add(term)
    }
  }

  // This reads the whole configuration, but is seldom needed.
  if not at_risk.is_empty() { definitions.users = users_of(at_risk, ledger, values) }
  definitions
}

fn owed_to_pending(ledger: Ledger) -> Map<Term, Map<Text, Id>> {
  var owed = Map<Term, Map<Text, Id>>()
  for id in ledger.pending() {
    for term, turnover in turnovers(ledger.changes[id].edits) {
      edit debts = owed.get_or_insert(term, Map())

      // A definition that replaces another is as safe as that was, since an undo brings that back.
      var creditor: Id? = id
      for name in turnover.removed {
        earlier = debts.swap_remove(name)
        if creditor is not none { creditor = earlier }
      }

      if creditor is some(change) {
        for name in turnover.added { debts[name] = change }
      }
    }
  }

  owed
}

fn users_of(wanted: Set<Term>, ledger: Ledger, values: Values) -> Map<Term, Set<Text>> {
  var users = Map<Term, Set<Text>>()
  for name, value in ledger.settings { note_user(edit users, wanted, name, value) }
  for name, value in values { note_user(edit users, wanted, name, value) }
  for id in ledger.pending() {
    for name, made in ledger.changes[id].edits { note_user(edit users, wanted, name, made.before) }
  }

  users
}

fn note_user(edit users: Map<Term, Set<Text>>, wanted: Set<Term>, name: Str, value: Text?) {
  for term in terms.referred_to(name, value) {
    if wanted.has(term) { users.get_or_insert(term, Set()).add(name) }
  }
}

// How many settings offer the term now.
pub fn Definitions.count(self, term: Term) -> Int { @counts.get(term) else 0 }

// Whether the edits, taken together, remove the last safe definition of a term that's in use, or
// that may be again.
pub fn Definitions.is_at_risk(self, term: Term) -> Bool { @users.has(term) }

// Whether the term keeps a definition that it had already, and that no undo can take away.
fn Definitions.keeps_one(self, term: Term, turnover: Turnover) -> Bool {
  debts = @owed.get(term) else return @count(term) > turnover.removed.size
  @count(term) - debts.size > turnover.removed.count(name => not debts.has(name))
}

// A change to these values may leave a term in use, with only definitions that are owed to pending
// changes. It then has to rely on one of those, which this adds to its `needs`.
pub fn Definitions.add_needs(
  self,
  edit needs: Map<Id, Reason>,
  ledger: Ledger,
  values: Values,
  ignored: [Text],
) {
  claim every id, _ in old needs { needs.has(id) }

  edits = edits_for(ledger, values)
  var affected = turnovers(edits), in_use = Set<Term>()
  for name, made in edits {
    referred_to_before = terms.referred_to(name, made.before)
    for term in terms.referred_to(name, made.after) {
      in_use.add(term)
      if term.counts_when_repeated() or not referred_to_before.has(term) {
        _ = affected.get_or_insert(term, Turnover {})
      }
    }
  }

  for term, turnover in affected {
    debts = @owed.get(term) else continue
    if not turnover.added.is_empty() or @keeps_one(term, turnover) { continue }
    has_other_user = @users.get(term) is some(names) and names.any(name => not values.has(name))
    if not (in_use.has(term) or has_other_user) or term.is_among(ignored) { continue }
    if debts.any((name, id) => not turnover.removed.has(name) and needs.has(id)) { continue }
    for name, id in debts {
      if turnover.removed.has(name) { continue }
      needs[id] = :kept_defined(term.spelling())
      break
    }
  }
}
