// What a setting offers to other settings, and what it uses of theirs. There's no schema, so this
// goes by the words: `port 1 vlan = 300` uses what `vlan 300 name = blue` offers.
import addr

pub type Term =
  | word(Text)         // A word anywhere in a setting.
  | name(Text)         // A word in a setting's name, which tells defining it from mentioning it.
  | thing(Text, Text)  // The first two words of a name, which tell `vlan 10` from `port 10`.
  | address(Text)      // An IP address in an `address` setting, which others only mention.

pub fn Term.spelling(self) -> Text {
  match self {
    :word(text) | :name(text) | :address(text) => text
    :thing(kind, which) => "{kind} {which}"
  }
}

// Whether it's a name or an address, which some setting defines. A mere word is only mentioned.
pub fn Term.is_definable(self) -> Bool { self is not :word(_) }

// An edit only uses the terms that are new to its setting, except for these. An address may have
// gone on trial since the setting first named it, and a change of port then relies on that trial.
pub fn Term.counts_when_repeated(self) -> Bool { self is :address(_) }

// Whether an engineer who writes `word` means this term.
fn Term.is_called(self, word: Str) -> Bool {
  @spelling() == word or match self {
    :word(text) | :name(text) | :address(text) | :thing(_, text) =>
      text == usual_spelling(word) or hosts(word).has(text)
  }
}

pub fn Term.is_among(self, words: [Text]) -> Bool { words.any(word => @is_called(word)) }

// Everyone has these, so nobody introduces them.
const plain_words: Set<Text> = Set.of([
  "0", "1", "true", "false", "yes", "no", "on", "off", "up", "down", "enable", "enabled", "disable",
  "disabled", "permit", "deny", "accept", "reject", "any", "none", "ipv4", "ipv6", "inet6",
])

const separators = ascii_set(" \t,;\"'()[]\{}=")

// A `#` after a space or a tab begins a comment. A value has been trimmed, so one that begins it
// doesn't.
pub fn without_comment(value: Str) -> Str { value.cut_text(" #").0.cut_text("\t#").0.trim_end() }

// A setting's words, apart from a comment's. `value` is empty if that's prose.
type Words { name: List<Text>, value: List<Text> }

fn Words.new(name: Str, value: Str) -> Words {
  is_prose = property(name) is "description" | "comment" | "remark"
  Words { name: split(name), value: if is_prose { [] } else { split(without_comment(value)) } }
}

fn split(text: Str) -> List<Text> {
  var words = List<Text>()
  for word in text.split_in(separators) {
    if not word.is_empty() { words.push(usual_spelling(word)) }
  }

  words
}

// An IP address is the same however it's written, and whatever prefix length follows it.
fn usual_spelling(word: Str) -> Text {
  if addr.parse(word.cut('/').0) is some(address) { "{address}" } else { word }
}

fn is_address(word: Str) -> Bool { addr.parse(word) is not none }

const around_host = ascii_set_where(c => c is not 'a'..='z' | 'A'..='Z' | '0'..='9' | '.')
const after_authority = ascii_set("/?#")

// The IPv4 addresses inside a word that have a port, or are a URL's host. A password can have
// separators in it, so the host may only come in a word that `follows_url`.
fn hosts(word: Str, follows_url: Bool = false) -> List<Text> {
  var found = List<Text>()
  if not word.has(':') and not follows_url { return found }

  pieces = word.split(':').list()
  for at in 1..pieces.size {
    has_port = is_number(pieces[at].split_in(around_host)[0])
    if has_port and pieces[at - 1].split_in(around_host).last() is some(host) { found.push(host) }
  }

  after_scheme = word.cut_text("://").1
  if after_scheme is not none or (follows_url and word.has('@')) {
    authority = (after_scheme else word).split_in(after_authority)[0]
    found.push((authority.cut_last('@').1 else authority).cut(':').0)
  }

  found.filter(host => is_address(host))
}

// The last word of a name, such as `mtu`.
pub fn property(name: Str) -> Str { name.cut_last(' ').1 else name }

pub fn is_number(word: Str) -> Bool {
  not word.is_empty() and word.bytes.all(byte => byte.is_digit())
}

// A setting that doesn't exist, whose value is none, offers nothing and uses nothing.
pub fn offered(name: Str, value: Text?) -> Set<Term> {
  var terms = Set<Term>()
  words = Words(name, value else return terms)
  for at, word in words.name {
    terms.extend([:word(word), :name(word)])
    if list_entry(words.name, at) is some(entry) { terms.add(:name(entry)) }
  }

  for word in words.value {
    terms.add(:word(word))
    if property(name) == "address" and is_address(word) { terms.add(:address(word)) }
  }

  if words.name is [kind, which, ..] { terms.add(:thing(kind, which)) }
  terms
}

pub fn used(name: Str, value: Text?) -> Set<Term> {
  var terms = Set<Term>()
  words = Words(name, value else return terms)
  line = words.name + words.value
  var follows_url = false
  for at, word in line {
    if at > 0 { terms.add(:thing(line[at - 1], word)) }
    if list_entry(words.name, at) is some(entry) {
      terms.add(:name(entry))
    } else if not is_keyword(words.name, at) and not plain_words.has(word.lower_ascii()) {
      terms.extend([:word(word), :name(word)])
    }

    if is_address(word) { terms.add(:address(word)) }

    // These are used just as if they were bare, but they aren't offered.
    for host in hosts(word, follows_url) {
      if at > 0 { terms.add(:thing(line[at - 1], host)) }
      terms.extend([:word(host), :name(host), :address(host)])
    }

    if word.contains("://") { follows_url = true }
  }

  terms
}

// The names and addresses that a setting defines.
pub fn defined(name: Str, value: Text?) -> Set<Term> {
  var terms = offered(name, value)
  terms.retain(term => term.is_definable())
  terms
}

// The names and addresses that a setting needs some other setting to define.
pub fn referred_to(name: Str, value: Text?) -> Set<Term> {
  var terms = used(name, value).difference(defined(name, value))
  terms.retain(term => term.is_definable())
  terms
}

// In `interface lo ospf cost`, only `lo` stands for something that a colleague could have made. The
// other lower-case words of a name are the format's own.
fn is_keyword(name: [Text], at: Size) -> Bool {
  at < name.size
    and (at != 1 or name.size == 2)
    and name[at].bytes.all(byte => byte is 'a'..='z' | '-' | '_')
}

// In `prefix-list A seq 20`, the number only means something within A. So it stands for the whole
// name up to there, which this returns.
fn list_entry(name: [Text], at: Size) -> Text? {
  is_entry = 2 <= at < name.size
    and name[at - 1] is "seq" | "sequence" | "permit" | "deny"
    and is_number(name[at])
  if is_entry { name[..=at].join(" ") } else { none }
}
