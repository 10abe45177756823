// Takes apart a step's title, such as "Parallel Index Scan using orders_pkey on orders o".

// Here that's "Parallel Index Scan".
pub fn operation(title: Str) -> Str { title.cut_text(" on ").0.cut_text(" using ").0 }

// Here that's "Index Scan".
pub fn plain_operation(title: Str) -> Str {
  if title.starts_with("HashSetOp ") { return "HashSetOp" }
  operation(title).trim_prefix("Parallel ").trim_prefix("Partial ").trim_prefix("Finalize ")
}

pub fn is_join(title: Str) -> Bool {
  name = plain_operation(title)
  name.starts_with("Nested Loop")
    or (name.ends_with(" Join") and (name.starts_with("Hash ") or name.starts_with("Merge ")))
}

pub fn is_gather(title: Str) -> Bool { plain_operation(title) is "Gather" | "Gather Merge" }

// A step that has fewer inputs than this shows that its report was cut off.
pub fn least_inputs(title: Str) -> Int {
  if is_join(title) { return 2 }
  match plain_operation(title) {
    "Hash" | "Sort" | "Limit" | "Materialize" | "Memoize" | "Unique" | "Gather" | "Gather Merge"
      | "Bitmap Heap Scan" => 1
    name if name.ends_with("Aggregate") => 1
    else => 0
  }
}

// Here that's "orders o".
pub fn target(title: Str) -> Str? { title.cut_text(" on ").1 }

// Here that's "Parallel Index Scan on orders o".
pub fn short_title(title: Str) -> Text {
  if target(title) is some(name) { "{operation(title)} on {name}" } else { title }
}

test "a title comes apart" {
  title = "Parallel Index Scan using orders_pkey on orders o"
  expect plain_operation(title) == "Index Scan"
  expect short_title(title) == "Parallel Index Scan on orders o"
  expect operation("Hash Join") == "Hash Join" and target("Hash Join") is none
}

// The claims about excuses take a step's operation from this.
test plain_operation {
  "Limit"                         => "Limit"
  "Incremental Sort"              => "Incremental Sort"
  "Parallel Hash"                 => "Hash"
  "Partial HashAggregate"         => "HashAggregate"
  "Finalize Aggregate"            => "Aggregate"
  "HashSetOp Except All"          => "HashSetOp"
  "Merge on stock s"              => "Merge"
  "Merge Append"                  => "Merge Append"
  `Seq Scan on "Sort using Hash"` => "Seq Scan"
}
