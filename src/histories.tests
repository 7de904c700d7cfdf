// Draws histories of a configuration whose schema the tests know, and the program doesn't. They
// check for the harm that finding reliance has to prevent, without looking at how it's found.
import random
import ./commands { Trial }
import ./config { Settings }
import ./examples { at }
import ./hand_edits
import ./ledger { Id, Ledger }

// A name is defined while any setting that starts with `definer` exists, and is used by any setting
// whose value is `reference`. Only the two lists have words in common, and they're unrelated too.
table Kind | reference: Str | definer: Str        | parts: [Str; 3]                        | user: Str {
  list     | "X"            | "prefix-list X seq" | ["10", "20", "30"]                     | "import"
  twin     | "Y"            | "prefix-list Y seq" | ["10", "20", "30"]                     | "export"
  policy   | "peers"        | "policy"            | ["in peers", "out peers", "own peers"] | "filter"
  vlan     | "vlan 300"     | "vlan 300"          | ["name", "mtu", "tag"]                 | "access"
}

fn Kind.is_defined(self, settings: Settings) -> Bool {
  settings.any((name, _) => name.starts_with(@definer))
}

fn Kind.is_used(self, settings: Settings) -> Bool {
  settings.any((_, value) => value == @reference)
}

fn is_whole(settings: Settings) -> Bool {
  Kind.all.all(kind => kind.is_defined(settings) or not kind.is_used(settings))
}

// A flip adds a setting if it's missing, and otherwise removes it. Slots 0 to 2 define a name, 3
// and 4 use it, and 5 makes its first definition use the other name.
type Slot = Int where 0 <= it <= 5
type Flip { slot: Slot, is_other_kind: Bool = false }
type Flips = List<Flip> where it.size <= 6

fn flipped(settings: Settings, kinds: (Kind, Kind), flips: [Flip]) -> Settings {
  var after = copy settings
  for flip in flips {
    (kind, other) = if flip.is_other_kind { (kinds.1, kinds.0) } else { kinds }
    (name, value): (Text, Text) = match flip.slot {
      0..=2 => ("{kind.definer} {kind.parts[flip.slot]}", "permit")
      3 => ("{kind.user} first", kind.reference)
      4 => ("{kind.user} second", kind.reference)
      else => ("{kind.definer} {kind.parts[0]}", other.reference)
    }

    config.set(edit after, name, if after.get(name) == value { none } else { value })
  }

  after
}

fn start(edit ledger: Ledger, wanted: Settings) {
  requests = config.differences(ledger.settings, wanted)
    .map((name, value) => if value is some(text) { "{name} = {text}" } else { "no {name}" })
  _ = commands.start(edit ledger, Trial { author: "ann", requests, length: 5m }, at(0s))
}

fn make(edit ledger: Ledger, wanted: Settings, is_by_hand: Bool) {
  if is_by_hand {
    hand_edits.take_in(edit ledger, wanted, Moment.epoch())
  } else {
    start(edit ledger, wanted)
  }
}

// Confirms or undoes the pending change at that position, if there is one.
fn settle(edit ledger: Ledger, pick: Int, is_confirmed: Bool) {
  id = ledger.pending().get(pick) else return
  if is_confirmed { ledger.confirm(id, at(0s)) } else { ledger.roll_back(at(0s), canceled: id) }
}

fn without(take ledger: Ledger, id: Id) -> Ledger {
  ledger.roll_back(at(0s), canceled: id)
  ledger
}

// Whether the rule holds, whichever of these changes are undone.
fn stays_whole(ledger: Ledger, pending: [Id], rule: fn(Settings) -> Bool = is_whole) -> Bool {
  [id, ..] = pending else return rule(ledger.settings)
  if not stays_whole(ledger, pending[1..], rule) { return false }
  if not ledger.is_pending(id) { return true }
  stays_whole(without(ledger, id), pending[1..], rule)
}

type Pick = Int where 0 <= it <= 5
type Step = start(Flip, Flip?) | by_hand(Flips) | confirm(Pick) | undo(Pick)
type Steps = List<Step> where it.size <= 16

// Engineers are careful, so a step is left out if it would itself leave a name undefined.
fn take_step(edit ledger: Ledger, kinds: (Kind, Kind), step: Step) {
  match step {
    :start(first, second) => {
      flips: List<Flip> = if second is some(flip) { [first, flip] } else { [first] }
      wanted = flipped(ledger.settings, kinds, flips)
      if is_whole(wanted) and wanted != ledger.settings { start(edit ledger, wanted) }
    }
    :by_hand(flips) => {
      found = flipped(ledger.settings, kinds, flips)
      if is_whole(found) {
        make(edit ledger, found, is_by_hand: true)
        expect ledger.settings == found
      }
    }
    :confirm(pick) => settle(edit ledger, pick, is_confirmed: true)
    :undo(pick) => settle(edit ledger, pick, is_confirmed: false)
  }
}

fn with_next(kind: Kind) -> (Kind, Kind) { (kind, Kind.all[(Int(kind) + 1) % Kind.all.size]) }

test "whatever is undone, what survives has every name that it uses" (
  kind: Kind,
  first: Flips,
  steps: Steps,
) {
  kinds = with_next(kind)
  original = flipped(Map(), kinds, first)
  var ledger = Ledger.new(if is_whole(original) { original } else { Map() }, Moment.epoch())
  for step in steps {
    take_step(edit ledger, kinds, step)
    expect stays_whole(ledger, ledger.pending().last_items(6))
  }
}

// Drawn histories seldom keep to one name for long, so these are all tried.
fn try_every_history(ledger: Ledger, kind: Kind, depth: Int) {
  expect stays_whole(ledger, ledger.pending())
  if depth == 0 { return }
  for slot in 0..=3 {
    var next = copy ledger
    take_step(edit next, with_next(kind), :start(Flip { slot }, none))
    if next != ledger { try_every_history(next, kind, depth - 1) }
  }
}

test "no four trials of one name can leave it used but not defined" {
  kind = each(Kind.all)
  slots: List<Slot> = each([], [0], [0, 3], [0, 1], [0, 1, 3])
  original = flipped(Map(), with_next(kind), slots.map(slot => Flip { slot }))
  try_every_history(Ledger.new(original, Moment.epoch()), kind, 4)
}

test "no edit by hand, after any two trials, can leave a name used but not defined" {
  run_as_written()
  kinds = with_next(each(Kind.all))
  slots: List<Slot> = each([0], [0, 3], [0, 1], [0, 1, 3])
  var ledger = Ledger.new(flipped(Map(), kinds, slots.map(slot => Flip { slot })), Moment.epoch())

  // The other name is on trial too, so that an edit in slot 5 is held for a reason of its own.
  take_step(edit ledger, kinds, :start(Flip { slot: 0, is_other_kind: true }, none))
  for _ in 0..2 {
    take_step(edit ledger, kinds, :start(Flip { slot: each(1, 2, 3) }, none))
  }

  for chosen in 1..64 {
    var flips = List<Flip>(), edited = copy ledger
    for slot in 0..=5 {
      if ((chosen >> slot) & 1) == 1 { flips.push(Flip { slot }) }
    }

    take_step(edit edited, kinds, :by_hand(flips))
    expect stays_whole(edited, edited.pending())
  }
}

// Generated lists are mostly short, so these histories are long, and keep many changes pending.
fn busy_history(seed: u32, slots: Int, other_kind_one_in: Int) -> List<Step> {
  var rng = random.new(seed), steps = List<Step>()
  for _ in 0..24 {
    var flips = List<Flip>()
    for _ in 0..=rng.below(3) {
      flips.push(Flip { slot: rng.below(slots), is_other_kind: rng.below(other_kind_one_in) == 0 })
    }

    steps.push(match rng.below(10) {
      0..=4 => :start(flips[0], flips.get(1))
      5..=7 => :by_hand(flips)
      8 => :confirm(rng.below(6))
      else => :undo(rng.below(6))
    })
  }

  steps
}

test "after a long history too, what survives has every name that it uses" (kind: Kind, seed: u32) {
  var ledger = Ledger.new(flipped(Map(), with_next(kind), [Flip { slot: 0 }]), Moment.epoch())
  for step in busy_history(seed, slots: 6, other_kind_one_in: 5) {
    take_step(edit ledger, with_next(kind), step)
    expect stays_whole(ledger, ledger.pending().last_items(3))
  }

  expect stays_whole(ledger, ledger.pending().last_items(7))
}

// The tests above would pass if everything relied on everything. These two wouldn't.
fn Kind.part_of(self, settings: Settings) -> Settings {
  var part = copy settings
  part.retain((name, _) => name.starts_with(@definer) or name.starts_with(@user))
  part
}

test "undoing a change to one name never disturbs the other's settings" (kind: Kind, seed: u32) {
  kinds = with_next(kind)
  var ledger = Ledger.new(Map(), Moment.epoch())
  for step in busy_history(seed, slots: 5, other_kind_one_in: 2) {
    // One trial may change both names, which would tie them. One save by hand doesn't.
    take_step(edit ledger, kinds, if step is :start(flip, _) { :start(flip, none) } else { step })
  }

  for id in ledger.pending() {
    name = ledger.changes[id].edits.keys()[0]
    other = if name.starts_with(kind.definer) or name.starts_with(kind.user) {
      kinds.1
    } else {
      kind
    }

    expect other.part_of(without(ledger, id).settings) == other.part_of(ledger.settings)
  }
}

test "while a name keeps a permanent definition, only changes to one setting are related" (
  kind: Kind,
  seed: u32,
) {
  definers: List<Text> = [
    "prefix-list X base", "prefix-list Y base", "policy base peers", "vlan 300 base",
  ]
  original = config.parse(definers.map(name => "{name} = permit").join("\n"))
  var ledger = Ledger.new(original, Moment.epoch())
  for step in busy_history(seed, slots: 5, other_kind_one_in: 2) {
    if step is not :by_hand(_) { take_step(edit ledger, with_next(kind), step) }
  }

  for change in ledger.changes {
    expect change.needs.all((_, reason) => reason is :same_setting(_))
  }
}

// Nothing defines a value, but the first change to have one introduces it. An address also has to
// stay on one interface at a time.
type Few = Int where 0 <= it <= 2
type ValueEdit = key(neighbor: Few, Few?) | address(interface: Few, Few?)
type ValueEdits = List<ValueEdit> where 1 <= it.size <= 3
type ValueSteps = List<(ValueEdits, Bool)> where it.size <= 8

fn has_no_clash(settings: Settings) -> Bool {
  addresses =
    settings.filter_map((name, value) => if name.ends_with("address") { value } else { none })
  Set.of(addresses).size == addresses.size
}

test "an undo leaves no copy of a value that it introduced, and no address in two places" (
  steps: ValueSteps,
) {
  original = config.parse("interface eth0 address = 192.0.2.0\nneighbor peer0 key = secret0")
  var ledger = Ledger.new(original, Moment.epoch()), known = Set.of(original.values())
  var introduced = List<(Id, Text)>()
  for (edits, is_by_hand) in steps {
    var wanted = copy ledger.settings
    for made in edits {
      match made {
        :key(n, key) => config.set(edit wanted, "neighbor peer{n} key", key.map(k => "secret{k}"))
        :address(n, host) =>
          config.set(edit wanted, "interface eth{n} address", host.map(h => "192.0.2.{h}"))
      }
    }

    if wanted == ledger.settings or not has_no_clash(wanted) { continue }
    make(edit ledger, wanted, is_by_hand)
    for _, value in wanted {
      if not known.has(value) and not is_by_hand {
        introduced.push((ledger.changes.size - 1, value))
      }

      known.add(value)
    }

    for id in ledger.pending() {
      undone = without(ledger, id)
      expect has_no_clash(undone.settings)
      expect introduced.all(((by, value)) => by != id or not undone.settings.values().has(value))
    }
  }
}

// The ways in which a setting can name a host.
table Form | before: Str     | after: Str {
  bare     | ""              | ""
  port     | ""              | ":514"
  url      | "tftp://"       | "/boot"
  login    | "scp://backup@" | ":22/x"
}

fn Form.of(self, host: Int) -> Text { "{@before}192.0.2.{host}{@after}" }

fn has_every_hop(settings: Settings) -> Bool {
  settings.all((name, hop) => {
    not name.starts_with("route")
      or settings.any((other, value) => other.ends_with("address") and hop.contains(value))
  })
}

// Each address is on one interface at most, and each route goes through one that is.
fn is_routable(settings: Settings) -> Bool { has_no_clash(settings) and has_every_hop(settings) }

test "whatever is undone, an address is in one place, and is there for its routes" (
  seed: u32,
  forms: [Form; 3],
) {
  // The filter mentions two addresses all along, whether or not an interface has them.
  original = "interface eth0 address = 192.0.2.0\nfilter F hosts = 192.0.2.0 192.0.2.1"
  var rng = random.new(seed), ledger = Ledger.new(config.parse(original), Moment.epoch())
  for _ in 0..30 {
    var wanted = copy ledger.settings
    for _ in 0..=rng.below(2) {
      n = rng.below(3)
      name = if rng.below(2) == 0 { "interface eth{n} address" } else { "route to{n} via" }
      host = rng.below(4)
      form: Form = if name.ends_with("address") { :bare } else { forms[n] }
      config.set(edit wanted, name, if host == 3 { none } else { form.of(host) })
    }

    if wanted == ledger.settings or not is_routable(wanted) { continue }
    make(edit ledger, wanted, is_by_hand: rng.below(3) == 0)
    expect stays_whole(ledger, ledger.pending().last_items(4), is_routable)
    settle(edit ledger, pick: rng.below(8), is_confirmed: rng.below(2) == 0)
    expect is_routable(ledger.settings)
  }
}

// Here a service may name an address before any interface has it.
test "a confirmed change never outlives an address that it uses, in whatever form" (seed: u32) {
  var rng = random.new(seed), ledger = Ledger.new(Map(), Moment.epoch())
  for _ in 0..12 {
    var wanted = copy ledger.settings
    if rng.below(2) == 0 {
      // The address relies on this trial, so that it's pending even if it's added by hand.
      wanted["vrf V{ledger.changes.size} table"] = "true"
      start(edit ledger, wanted)
      host = rng.below(3)
      if not wanted.has("lo{host} address") {
        wanted["lo{host} address"] = "192.0.2.{host}/32 V{ledger.changes.size - 1}"
        if rng.below(2) == 0 { start(edit ledger, wanted) }
      }
    }

    (name, host) = ("service{rng.below(2)}", rng.below(3))
    wanted[name] = Form.all[rng.below(Form.all.size)].of(host)
    if wanted.get(name) == ledger.settings.get(name) { continue }
    is_by_hand = rng.below(2) == 0
    make(edit ledger, wanted, is_by_hand)
    if not is_by_hand { ledger.confirm(ledger.changes.size - 1, at(0s)) }

    if not wanted.has("lo{host} address") { continue }
    id = ledger.changes.find_last_where(change => change.edits.has(name)) else panic("it was set")
    var expired = copy ledger
    expired.roll_back(at(1h))
    expect expired.changes[id].is_undone() or expired.settings.has("lo{host} address")
  }
}

// While an address is being moved, several interfaces have it. A route's form changes too.
fn with_moves(settings: Settings, edit rng: random.Rng) -> Settings {
  var after = copy settings
  for _ in 0..=rng.below(3) {
    (name, form): (Text, Form) = if rng.below(3) == 0 {
      ("route to{rng.below(2)} via", Form.all[rng.below(Form.all.size)])
    } else {
      ("interface eth{rng.below(3)} address", :bare)
    }

    host = rng.below(3)
    config.set(edit after, name, if host == 2 { none } else { form.of(host) })
  }

  after
}

test "however addresses are moved, and whatever is undone, each route keeps its own" (seed: u32) {
  original = config.parse("interface eth0 address = 192.0.2.0\ninterface eth1 address = 192.0.2.1")
  var rng = random.new(seed), ledger = Ledger.new(original, Moment.epoch())
  for _ in 0..30 {
    wanted = with_moves(ledger.settings, edit rng)
    if wanted == ledger.settings or not has_every_hop(wanted) { continue }
    make(edit ledger, wanted, is_by_hand: rng.below(3) == 0)
    expect stays_whole(ledger, ledger.pending().last_items(4), has_every_hop)
    settle(edit ledger, pick: rng.below(6), is_confirmed: rng.below(3) > 0)
    expect has_every_hop(ledger.settings)
  }
}

// That would pass if every use of an address relied on every trial of it. This wouldn't.
test "while an interface keeps an address for good, no change relies on another for it" (
  seed: u32,
) {
  original = config.parse("interface lo0 address = 192.0.2.0\ninterface lo1 address = 192.0.2.1")
  var rng = random.new(seed), ledger = Ledger.new(original, Moment.epoch())
  for _ in 0..12 {
    wanted = with_moves(ledger.settings, edit rng)
    if wanted != ledger.settings { make(edit ledger, wanted, is_by_hand: rng.below(3) == 0) }
  }

  for change in ledger.changes {
    expect change.needs.all((_, reason) => {
      reason is not :uses("192.0.2.0" | "192.0.2.1") | :kept_defined("192.0.2.0" | "192.0.2.1")
    })
  }
}

// Every kind of reliance, and of coincidence, comes up among these.
const some_names: List<Text> = [
  "interface lo0 address",
  "interface lo1 address",
  "interface eth0 mtu",
  "interface eth1 mtu",
  "prefix-list X seq 10",
  "prefix-list X seq 20",
  "vlan 300 name",
  "neighbor east import",
]

const some_values: List<Text> = [
  "192.0.2.9/32", "192.0.2.9:514", "9000", "300", "X", "vlan", "tftp://a", "a@192.0.2.9", "#",
  "b#X",
]

fn drawn_value(edit rng: random.Rng) -> Text { some_values[rng.below(some_values.size)] }

fn drawn_comment(edit rng: random.Rng) -> Text {
  start = ["", " #", "  # ", "\t#"][rng.below(4)]
  if start.is_empty() { "" } else { "{start}{drawn_value(edit rng)} {drawn_value(edit rng)}" }
}

test "with or without comments, a history has the same changes, which rely on the same" (
  seed: u32,
) {
  var rng = random.new(seed), plain = Ledger.new(Map(), Moment.epoch()), commented = copy plain
  for _ in 0..20 {
    var wanted = copy plain.settings, with_comments = copy commented.settings
    for _ in 0..=rng.below(3) {
      name = some_names[rng.below(some_names.size)]
      value = if rng.below(4) == 0 { none } else { drawn_value(edit rng) }

      // An edit to just a comment is a change too, which the plain history wouldn't have.
      if value == plain.settings.get(name) { continue }
      comment = drawn_comment(edit rng)
      config.set(edit wanted, name, value)
      config.set(edit with_comments, name, value.map(text => "{text}{comment}"))
    }

    if wanted == plain.settings { continue }
    is_by_hand = rng.below(2) == 0
    make(edit plain, wanted, is_by_hand)
    make(edit commented, with_comments, is_by_hand)
    expect commented.changes.map(change => (change.edits.keys(), change.needs))
      == plain.changes.map(change => (change.edits.keys(), change.needs))
    if plain.pending().get(rng.below(3)) is some(id) {
      plain.confirm(id, at(0s))
      commented.confirm(id, at(0s))
    }
  }
}
