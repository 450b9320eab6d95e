// Each word is the field's next text, or else < for Undo or > for Redo.
fn draft_after(words: Str) -> Text? {
  var typing = Typing()
  for word in words.words() {
    typing.apply(match word {
      "<" => :undo
      ">" => :redo
      else => :write(word)
    })
  }

  typing.draft
}

test draft_after {
  "< >"                => none
  "5 50 500 <"         => none
  "5 50 500 < < >"     => "500"
  "5 50 500 50 507 <"  => "500"
  "10 1 15 150 <"      => none
  "5 50 500 50 5 57 <" => "500"
  "1 12 3 34 <"        => "12"
  "1 12 3 < 125 >"     => "125"
  "1 12 3 < 125 <"     => "12"
}
