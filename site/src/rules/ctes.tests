import ./sketch { sketch }

const letters: List<Text> = ["a", "_", "1", "B", " ", `"`, "é"]

type Spelling = List<u8> where it.size <= 4

// As PostgreSQL writes a name in a step's title.
fn identifier(name: Str) -> Text {
  if name.bytes.all(byte => byte is 'a'..='z' | '0'..='9' | '_') { return name }
  `"` + name.split('"').list().join(`""`) + `"`
}

test "a scan finds its CTE by any name" (spelling: Spelling, has_alias: Bool) {
  name = "x{spelling.map(letter => letters[letter % 7]).join("")}z"
  plan = sketch("""
    Result: 1 1
      CTE x
        Result: 1 1
      CTE {name}2
        Result: 1 1
      CTE {name}
        Result: 1 1
      CTE Scan on {identifier(name)}{if has_alias { " x" } else { "" }}: 1 1
    """)
  expect scanned_cte(plan, 4) == 3
}
