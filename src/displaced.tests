fn merged(current: Str, seen: Str, written: Str) -> Text {
  once = merge(current, seen, written, Set())
  expect merge(once, seen, written, Set()) == once
  once.utf8_lossy()
}

test "what was added is carried over, and what was undone stays undone" {
  expect merged("a = 0\nc = 3", "a = 1\nb = 2\n", "a = 1\nb = 2\n# late\nd=4\n")
    == "a = 0\nc = 3\n# late\nd=4\n"
}

test "a line that was half written ends up whole" {
  expect config.parse(merged("a = 0\nb = ti", "a = 1\nb = ti", "a = 1\nb = tick\n"))
    == config.parse("a = 0\nb = tick")
}

test "a writer that starts again from the top only changes what it wrote differently" {
  expect merged("# top\na = 0\nb = 2\n", "# top\na = 1\nb = 2\n", "# top\nc = 3\na=1\n")
    == "# top\na = 0\nc = 3\n"
}

test "half a line isn't left behind once the rest has arrived" {
  expect merged("a = 0\nneighbor we", "a = 1\nneighbor we", "a = 1\nneighbor west = 2\n")
    == "a = 0\nneighbor west = 2\n"
}

test "wherever a writer was displaced, the file ends up with just the lines that it wrote" {
  written = "# top\nroute via = 192.0.2.17\noops\nmtu=1500\n# end\n"
  seen = written[..each(0..=written.size)]
  expect merged(seen, seen, written).lines() == written.lines()
}
