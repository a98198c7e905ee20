import ./fixtures { crate_in }

test "the first column that's missing is named, with the start of up to three other headings" {
  (header, name, others) = each(
    ("broken,x", "id", "'x'"),
    (" id ,a, b,broken", "model", "'a' or ' b'"),
    ("id,model,,x,x", "broken", "'' or 'x' or 'x'"),
    ("a,b,c,d", "id", "'a' or 'b' or 'c' or some more"),
    ("id,model,\"a\t\n\u{202e}\u{a0}\"", "broken", "'a\\u\{9}\\u\{a}\\u\{202e}\u{a0}'"),
    ("id,model,{"\u{202e}".repeat(26)}", "broken", "'{`\u{202e}`.repeat(25)}...'"),
    ("id,model,{"ż".repeat(41)}", "broken", "'{"ż".repeat(40)}'"),
  )
  expect crate_in("\n{header}") fails Mistake(e)
    and e.message
      == "{name}: there's no column with this name (no field matches {others}), on line 2"
}

test "a file of empty lines lacks its columns on its last" {
  (text, line) = each(("\n", 1), ("\r\n\r\n", 2), ("\u{feff}\n\n\n", 3))
  expect crate_in(text) fails Mistake(e)
    and e.message == "id: there's no column with this name, on line {line}"
}

test "a header of more than 1 MiB is too long, but only if it lacks a column" {
  (before, after) = each(("", ""), ("\u{feff}", "\r\n"), ("\"a\n", "\"\n"))
  size = (1 << 20) - before.size - after.size
  expect crate_in(before + "x".repeat(size) + after) fails Mistake(e)
    and e.message.starts_with("id: there's no column")
  expect crate_in(before + "x".repeat(size + 1) + after) fails Mistake(long)
    and long.message.starts_with("a row is too long, on line 1")
  expect crate_in("id,model,broken," + "x".repeat(1 << 20)).phones.is_empty()
}
