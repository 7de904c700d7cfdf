expect parse_request(" vlan  10\tname =  a = b ")
  == Request { name: "vlan 10 name", value: "a = b" }

expect parse_request("no vlan  10 name") == Request { name: "vlan 10 name", value: none }

test "a request that the file couldn't hold is refused" {
  expect parse_request(each("", "mtu", "no ", "mtu =", "= 1", "# a = 1", "a = 1\nb = 2")) is none
}

test "comments, mistakes and removed settings aren't settings, and a name's last line counts" {
  contents = concat(["# a = 0\na=1\noops\nb = ", [0xff], "\n  a  = 2\r\n# removed on trial: c = 3"])
  expect parse(contents) == Map.of_pairs([("a", "2")])
}

test "a rewrite keeps the spacing, the comments and the place of what may return" {
  wanted: Settings = Map.of_pairs([("a", "10"), ("d", "4")])
  expect rewrite("# top\n a=1 \r\nb = 2\nc = 3\n", wanted, Set.of(["b"]))
    == "# top\n a=10 \r\n# removed on trial: b = 2\nd = 4\n".bytes
}

test "a removed line's place is given up once it can't return" {
  expect rewrite("# removed on trial: b = 2\n# end\n", Map(), Set()) == "# end\n".bytes
}

table Line  | text: Str {
  plain     | "a = 1"
  tight     | "a=2"
  spaced    | "  b   c =  3 \r"
  valueless | "d ="
  comment   | "# a = 4"
  mistake   | "oops"
  blank     | ""
}

table Name | text: Str {
  a        | "a"
  b        | "b c"
  d        | "d"
  new      | "e"
}

test "a rewrite has the wanted settings, and undoing it restores every byte" (
  lines: List<Line>,
  requests: List<(Name, u8?)>,
) {
  original = lines.map(line => line.text).join("\n")
  var wanted = parse(original), names = Set<Text>()
  for (name, value) in requests {
    names.add(name.text)
    if value is some(number) {
      wanted[name.text] = "{number}"
    } else {
      _ = wanted.swap_remove(name.text)
    }
  }

  changed = rewrite(original, wanted, names)
  expect parse(changed) == wanted
  expect rewrite(changed, wanted, names) == changed  // Recovery from a crash depends on this.
  expect rewrite(changed, parse(original), Set()) == original.bytes
}

test "any request that's accepted reads back from any file" (
  contents: List<u8>,
  name: Text,
  value: Text,
) {
  request = parse_request("{name}={value}") else return
  var wanted = parse(contents)
  wanted[request.name] = request.value else panic("it has an equals sign")
  expect parse(rewrite(contents, wanted, Set())) == wanted
}
