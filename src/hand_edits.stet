// Takes in what people have changed by editing the file. Such an edit is a change like any other,
// but for having no deadline: it's held if it relies on a pending one, and otherwise permanent.
//
// Several people may have saved the file since it was last read. So the differences are split into
// parts that have nothing to do with each other, and each part meets its own fate.
import ./config { Settings, Values }
import ./deadline { Deadline, Instant }
import ./ledger { Id, Ledger, Proposal }
import ./reliance { Index }
import ./terms { Term }

pub const author = "hand"

// Brings the ledger up to date with the settings that were `found` in the file.
pub fn take_in(edit ledger: Ledger, found: Settings, now: Moment) {
  if found == ledger.settings { return }

  // Parts that rely on the same changes will share a fate, so they're recorded together.
  values = config.differences(ledger.settings, found)
  index = Index.new(ledger, values)
  var proposals = Map<List<Id>, Proposal>()
  for part in related_parts(index, ledger.settings, values) {
    needs = index.needs(ledger, part, [])
    key = needs.keys().sorted()
    edit proposal = proposals.get_or_insert(key, Proposal {
      author,
      made_at: now,
      values: Map(),
      needs,
      deadline: none,
    })

    for name, value in part { proposal.values[name] = value }
  }

  for _, proposal in proposals { _ = ledger.add(proposal) }
}

// An editor that missed some rollbacks may have saved their changes back. Those are taken in first,
// as a trial that has already expired. So they're undone again, with any edit that relies on them.
pub fn take_in_stale(edit ledger: Ledger, found: Settings, first_missed: Size, now: Instant) {
  var values = Values()
  for at in first_missed..ledger.rollbacks.size {
    for id in ledger.rollbacks[at].undone {
      for name, made in ledger.changes[id].edits {
        if found.get(name) == made.after and ledger.settings.get(name) != made.after {
          values[name] = made.after
        }
      }
    }
  }

  if values.is_empty() { return }
  deadline = Deadline { start: now, length: 0s }
  _ = ledger.add(Proposal { author, made_at: now.date, values, deadline })
}

// The edited settings that started or stopped offering or using one term.
type Tie { names: List<Text> = [], is_offered: Bool = false, is_used: Bool = false }

// Two edits are related if one uses a term that the other offers, and no other setting offers it.
// So are those that define or use a name whose last safe definition one of them removes. There's no
// telling which came first, so neither may outlive the other.
fn ties(index: Index, settings: Settings, values: Values) -> List<List<Text>> {
  var found = Map<Term, Tie>(), offers_before = Map<Term, Int>()
  for name, after in values {
    before: Text? = settings.get(name)
    offered_before = terms.offered(name, before)
    for term in offered_before { offers_before.increment(term) }

    offers = in_just_one(offered_before, terms.offered(name, after))
    used = terms.used(name, after)
    var uses = in_just_one(terms.used(name, before), used)

    // A repeated term can only tie its setting to an edit that introduces it.
    for term in used {
      if term.counts_when_repeated() and index.definitions.count(term) == 0 { uses.add(term) }
    }

    for term in offers.union(uses) {
      edit tie = found.get_or_insert(term, Tie {})
      tie.names.push(name)
      if offers.has(term) { tie.is_offered = true }
      if uses.has(term) { tie.is_used = true }
    }
  }

  found.retain((term, tie) => {
    if index.definitions.is_at_risk(term) { return true }
    tie.is_offered
      and tie.is_used
      and index.definitions.count(term) == (offers_before.get(term) else 0)
      and not is_coincidence(term, tie.names)
  })

  found.map((_, tie) => tie.names)
}

fn in_just_one(first: Set<Term>, second: Set<Term>) -> Set<Term> {
  first.difference(second).union(second.difference(first))
}

// As between trials, one number in the same property of several things doesn't tie them.
fn is_coincidence(term: Term, names: [Text]) -> Bool {
  term is :word(word)
    and terms.is_number(word)
    and names.all(name => terms.property(name) == terms.property(names[0]))
}

// Splits the edits into as many parts as can be without breaking a tie.
fn related_parts(index: Index, settings: Settings, values: Values) -> List<Values> {
  var neighbors = Map<Text, List<Text>>()
  for names in ties(index, settings, values) {
    for name in names[1..] {
      neighbors.get_or_insert(name, []).push(names[0])
      neighbors.get_or_insert(names[0], []).push(name)
    }
  }

  var parts = List<Values>(), seen = Set<Text>()
  for first, _ in values {
    var part = Values(), waiting: List<Text> = [first]
    while waiting.pop() is some(name) {
      if seen.has(name) { continue }
      seen.add(name)
      part[name] = values[name]
      waiting.extend(neighbors.get(name) else [])
    }

    if not part.is_empty() { parts.push(part) }
  }

  parts
}
