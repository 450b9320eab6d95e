import ./pictures { sheet_of }

fn marked(rows: [Str]) -> Text {
  undetermined_cells(sheet_of(rows)).map(is_marked => if is_marked { "?" } else { "-" }).join("")
}

test "with no typed voltage, everything but the insulators is undetermined" {
  expect marked([". M I ."]) == "??-?"
}

test "a voltage reaches through metal, but not through an insulator" {
  expect marked(["5 . M . I . M"]) == "-----??"
}

test "a voltage doesn't reach round a corner" { expect marked(["5 I", "I ."]) == "---?" }
