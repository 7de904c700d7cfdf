// The shared configuration file, which has a line such as `interface eth0 mtu = 9000` for each
// setting. People edit it too, and a mistake of theirs mustn't stop a trial from being undone. So
// reading it never fails, and a line that isn't a setting is left as it is.
import printf

pub const file_name = "config"

// The folder has no such file.
pub data NotFound {}

// Each setting's value by its name. A name is one or more words, with one space between each two.
pub type Settings = Map<Text, Text>

// New values for some settings, by their names. A value of none removes its setting.
pub type Values = Map<Text, Text?>

// A value of none removes the setting.
pub fn set(edit settings: Settings, name: Str, value: Text?) {
  if value is some(text) { settings[name] = text } else { _ = settings.swap_remove(name) }
}

// Returns the values that turn `before` into `after`.
pub fn differences(before: Settings, after: Settings) -> Values {
  var values = Values()
  for name, value in after {
    if before.get(name) != value { values[name] = value }
  }

  for name, _ in before {
    if not after.has(name) { values[name] = none }
  }

  values
}

// A setting that's removed on trial stays behind this mark, so that it can return to its place.
const removed_mark = "# removed on trial: "

// What an engineer asks for. A value of none removes the setting.
pub data Request { name: Text, value: Text? }

// Reads `NAME = VALUE` or `no NAME`.
pub fn parse_request(text: Str) -> Request? {
  spaced = text.replace("\t", " ")
  if printf.replace_control_chars(spaced) != spaced { return none }
  if not text.contains("=") {
    return Request { name: try parse_name(try spaced.trim().strip_prefix("no ")), value: none }
  }

  (name, value) = try parse_setting(text)

  // An empty value is most likely a shell variable that wasn't set.
  if value.is_empty() { none } else { Request { name, value } }
}

fn parse_name(text: Str) -> Text? {
  // Every line is read at each turn, and nearly all are spaced like this already.
  trimmed = text.trim()
  is_spaced = not trimmed.contains("  ") and trimmed.bytes.all(byte => byte >= ' ')
  name: Text = if is_spaced { trimmed } else { text.words().list().join(" ") }
  if name.is_empty() or name.starts_with("#") { none } else { name }
}

fn parse_setting(text: Str) -> (Text, Text)? {
  (name, value) = text.cut('=')
  (try parse_name(name), copy (try value).trim())
}

// A line that has a setting. `text` is all of it but the mark.
type SettingLine { text: Str, name: Text, value: Text, is_removed: Bool }

fn parse_line(line: [u8]) -> SettingLine? {
  whole = try line.utf8()
  text = whole.trim_prefix(removed_mark)
  (name, value) = try parse_setting(text)
  SettingLine { text, name, value, is_removed: text.size < whole.size }
}

// Returns the line with another value, and the same spacing.
fn SettingLine.with_value(self, value: Str) -> Text {
  end = @text.trim_end().size
  "{@text[..end - @value.size]}{value}{@text[end..]}"
}

// One of a setting's lines, whether or not it's the one that counts.
pub data Entry { value: Text, is_removed: Bool = false }

// The lines of some settings, in order, by their names.
pub type Entries = Map<Text, List<Entry>>

// `entries` only has the settings that have several lines, or one that's marked as removed.
pub data Parsed { settings: Settings = Map(), entries: Entries = Map() }

// If a name has several lines, the last one counts.
pub fn Parsed.new(contents: [u8]) -> Parsed {
  var parsed = Parsed {}
  for line in contents.split('\n') {
    SettingLine { name, value, is_removed, .. } = parse_line(line) else continue
    earlier = parsed.settings.get(name)
    if is_removed or earlier is not none or parsed.entries.has(name) {
      edit lines = parsed.entries.get_or_insert(name, [])
      if lines.is_empty() and earlier is some(first) { lines.push(Entry { value: first }) }
      lines.push(Entry { value, is_removed })
    }

    if not is_removed { parsed.settings[name] = value }
  }

  parsed
}

pub fn parse(contents: [u8]) -> Settings { Parsed(contents).settings }

// Returns the file with just the `wanted` lines for those settings. They take the places and the
// spacing of the ones that are there, from the top, since people add theirs below.
pub fn put_back(contents: [u8], wanted: Entries) -> List<u8> {
  if wanted.is_empty() { return copy contents }
  lines = contents.split('\n').list()
  var places = Map<Text, Int>(), filled = Map<Text, Int>(), kept = List<List<u8>>()
  for line in lines {
    if parse_line(line) is some(found) and wanted.has(found.name) { places.increment(found.name) }
  }

  for at, line in lines {
    if parse_line(line) is some(found) and wanted.get(found.name) is some(entries) {
      filled.increment(found.name)
      place = filled[found.name] - 1

      // The last place takes all the lines that are left.
      rest = entries[min(place, entries.size)..]
      for entry in if place + 1 == places[found.name] { rest } else { rest.first_items(1) } {
        kept.push(entry.line(found.with_value(entry.value)))
      }

      // The line break before a line that was appended stays.
      if rest.is_empty() and place > 0 and at + 1 == lines.size { kept.push([]) }
    } else {
      kept.push(copy line)
    }
  }

  var added = List<List<u8>>()
  for name, entries in wanted {
    if places.has(name) { continue }
    for entry in entries { added.push(entry.line("{name} = {entry.value}")) }
  }

  joined(kept, added)
}

fn Entry.line(self, text: Str) -> List<u8> {
  concat([if @is_removed { removed_mark } else { "" }, text])
}

// What follows the last line break.
pub fn unended_line(contents: [u8]) -> [u8] { contents.cut_last('\n').1 else contents }

// Returns the file with as little changed as gives it the `wanted` settings. The names in
// `unsettled` may yet return, so their places are kept.
pub fn rewrite(contents: [u8], wanted: Settings, unsettled: Set<Text>) -> List<u8> {
  lines = contents.split('\n').list()
  homes = home_lines(lines)
  var kept = List<List<u8>>()
  for at, line in lines {
    found = parse_line(line) else {
      kept.push(copy line)
      continue
    }

    home = homes[found.name]
    if wanted.get(found.name) is some(value) and found.is_removed == home.is_removed {
      kept.push(concat([found.with_value(if at == home.at { value } else { found.value })]))
    } else if unsettled.has(found.name) {
      kept.push(concat([removed_mark, found.text]))
    }
  }

  var added = List<List<u8>>()
  for name, value in wanted {
    if not homes.has(name) { added.push(concat(["{name} = {value}"])) }
  }

  joined(kept, added)
}

// What follows a final line break isn't a line, so the `added` lines go before it.
fn joined(take kept: List<List<u8>>, take added: List<List<u8>>) -> List<u8> {
  ends_in_break = kept.last()?.size == 0
  if ends_in_break { _ = kept.pop() }
  kept.append(added)
  if ends_in_break { kept.push([]) }
  kept.join("\n".bytes)
}

// The line that a setting's value belongs on.
type Home { at: Int, is_removed: Bool }

// A name's home is its last line, or if they've all been removed, the last of those.
fn home_lines(lines: [[u8]]) -> Map<Text, Home> {
  var homes = Map<Text, Home>()
  for at, line in lines {
    found = parse_line(line) else continue
    if not found.is_removed or (homes.get(found.name)?.is_removed else true) {
      homes[found.name] = Home { at, is_removed: found.is_removed }
    }
  }

  homes
}
