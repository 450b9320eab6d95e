// The examples. In their pictures, + is 100 V, - is −100 V, M is metal and I is an insulator.
import extra/data_table/cells { Block }
import ./addresses { read_corners }
import ./names { Name, NamedSheet, unnamed }
import ./shape { Shape }
import ./sheet { Content, Sheet }
import ./volts { Voltage }

// `focus` is the cell that's selected when the example is opened.
pub table Scene | title: Str                | picture: Str  | focus: Str {
  lightning     | "A rod and a hill"        | lightning_rod | "G11"
  small         | "Small enough to check"   | small_spike   | "D3"
  plates        | "Two plates"              | plates        | "N9"
  cage          | "A Faraday cage"          | cage          | "N10"
  needles       | "Two loose needles"       | needles       | "F7"
  walls         | "A gap and a sealed room" | walls         | "K8"
}

pub table lesson(scene: Scene) -> Str {
  :lightning => "The rod and the hill are equally tall, and both are at 0 V. But a tip has open air on three sides, so the numbers fall most steeply there."
  :small     => "Press Start over and then Sweep once. Each blank cell becomes the average of the numbers beside it, and you can check every one in your head."
  :plates    => "Between the plates the numbers fall in even steps. At their ends the field bulges out, and is stronger than in the middle."
  :cage      => "The ring isn't wired to anything, yet all of it is at one voltage. So is everything inside it, where there's no field at all."
  :needles   => "Both needles are the same size. The one that lies along the field gathers it at its tips, and the one that lies across it hardly matters."
  :walls     => "No field crosses an insulator, so it all crowds through the gap. The sealed room touches no voltage, so nothing decides its numbers."
}

pub fn Scene.sheet(self) -> Sheet {
  rows = @picture.lines()
  cells = rows.flat_map(row => row.words().list().map(content_for))
  Sheet.of(Shape { width: cells.size / rows.size, height: rows.size }, cells)
    else panic("a scene's rows are all the same length")
}

// Each name goes on the typed and metal cells in its range, in place of an earlier one.
table parts_of(scene: Scene) -> List<(Str, Str)> {
  :lightning => [("Cloud", "A1:AA1"), ("Hill", "A12:AA18"), ("Rod", "G12:G18"), ("Ground", "A19:AA19")]
  :small     => [("Cloud", "A1:G1"), ("Spike", "D4"), ("Ground", "A5:G5")]
  :plates    => [("Top plate", "H7:T7"), ("Bottom plate", "H13:T13")]
  :cage      => [("Left plate", "A1:A19"), ("Cage", "I5:S15"), ("Right plate", "AA1:AA19")]
  :needles   => [("Cloud", "A1:U1"), ("Along", "F4:F10"), ("Across", "M7:S7"), ("Ground", "A15:U15")]
  :walls     => [("Left plate", "A1:A15"), ("Right plate", "U1:U15")]
}

table baseline_of(scene: Scene) -> Str {
  :lightning => "Hill"
  :needles   => "Across"
  else       => ""
}

pub fn Scene.named(self) -> NamedSheet {
  var named = unnamed(@sheet())
  for (name, range) in parts_of(self) {
    (from, to) =
      read_corners(range, named.sheet.shape) else panic("a scene's parts are on its sheet")
    named = named.with_name(Block.between(from, to), name) catch _ {
      panic("a scene's parts can be named")
    }
  }

  named.with_baseline(Name.read(baseline_of(self)))
}

table content_for(symbol: Str) -> Content {
  "+"  => :typed(Voltage { hundredths: 10_000 })
  "-"  => :typed(Voltage { hundredths: -10_000 })
  "0"  => :typed(Voltage { hundredths: 0 })
  "M"  => :metal
  "I"  => :insulator
  else => :blank
}

const lightning_rod = """
  + + + + + + + + + + + + + + + + + + + + + + + + + + +
  . . . . . . . . . . . . . . . . . . . . . . . . . . .
  . . . . . . . . . . . . . . . . . . . . . . . . . . .
  . . . . . . . . . . . . . . . . . . . . . . . . . . .
  . . . . . . . . . . . . . . . . . . . . . . . . . . .
  . . . . . . . . . . . . . . . . . . . . . . . . . . .
  . . . . . . . . . . . . . . . . . . . . . . . . . . .
  . . . . . . . . . . . . . . . . . . . . . . . . . . .
  . . . . . . . . . . . . . . . . . . . . . . . . . . .
  . . . . . . . . . . . . . . . . . . . . . . . . . . .
  . . . . . . . . . . . . . . . . . . . . . . . . . . .
  . . . . . . 0 . . . . . . . . . . . 0 0 0 0 0 . . . .
  . . . . . . 0 . . . . . . . . . 0 0 0 0 0 0 0 0 0 . .
  . . . . . . 0 . . . . . . . . 0 0 0 0 0 0 0 0 0 0 0 .
  . . . . . . 0 . . . . . . . . 0 0 0 0 0 0 0 0 0 0 0 .
  . . . . . . 0 . . . . . . . 0 0 0 0 0 0 0 0 0 0 0 0 0
  . . . . . . 0 . . . . . . . 0 0 0 0 0 0 0 0 0 0 0 0 0
  . . . . . . 0 . . . . . . . 0 0 0 0 0 0 0 0 0 0 0 0 0
  0 0 0 0 0 0 0 0 0 0 0 0 0 0 0 0 0 0 0 0 0 0 0 0 0 0 0
  """

const small_spike = """
  + + + + + + +
  . . . . . . .
  . . . . . . .
  . . . 0 . . .
  0 0 0 0 0 0 0
  """

const plates = """
  . . . . . . . . . . . . . . . . . . . . . . . . . . .
  . . . . . . . . . . . . . . . . . . . . . . . . . . .
  . . . . . . . . . . . . . . . . . . . . . . . . . . .
  . . . . . . . . . . . . . . . . . . . . . . . . . . .
  . . . . . . . . . . . . . . . . . . . . . . . . . . .
  . . . . . . . . . . . . . . . . . . . . . . . . . . .
  . . . . . . . + + + + + + + + + + + + + . . . . . . .
  . . . . . . . . . . . . . . . . . . . . . . . . . . .
  . . . . . . . . . . . . . . . . . . . . . . . . . . .
  . . . . . . . . . . . . . . . . . . . . . . . . . . .
  . . . . . . . . . . . . . . . . . . . . . . . . . . .
  . . . . . . . . . . . . . . . . . . . . . . . . . . .
  . . . . . . . - - - - - - - - - - - - - . . . . . . .
  . . . . . . . . . . . . . . . . . . . . . . . . . . .
  . . . . . . . . . . . . . . . . . . . . . . . . . . .
  . . . . . . . . . . . . . . . . . . . . . . . . . . .
  . . . . . . . . . . . . . . . . . . . . . . . . . . .
  . . . . . . . . . . . . . . . . . . . . . . . . . . .
  . . . . . . . . . . . . . . . . . . . . . . . . . . .
  """

const cage = """
  + . . . . . . . . . . . . . . . . . . . . . . . . . 0
  + . . . . . . . . . . . . . . . . . . . . . . . . . 0
  + . . . . . . . . . . . . . . . . . . . . . . . . . 0
  + . . . . . . . . . . . . . . . . . . . . . . . . . 0
  + . . . . . . . . . . . M M M . . . . . . . . . . . 0
  + . . . . . . . . . M M M M M M M . . . . . . . . . 0
  + . . . . . . . . M M M . . . M M M . . . . . . . . 0
  + . . . . . . . . M M . . . . . M M . . . . . . . . 0
  + . . . . . . . M M . . . . . . . M M . . . . . . . 0
  + . . . . . . . M M . . . . . . . M M . . . . . . . 0
  + . . . . . . . M M . . . . . . . M M . . . . . . . 0
  + . . . . . . . . M M . . . . . M M . . . . . . . . 0
  + . . . . . . . . M M M . . . M M M . . . . . . . . 0
  + . . . . . . . . . M M M M M M M . . . . . . . . . 0
  + . . . . . . . . . . . M M M . . . . . . . . . . . 0
  + . . . . . . . . . . . . . . . . . . . . . . . . . 0
  + . . . . . . . . . . . . . . . . . . . . . . . . . 0
  + . . . . . . . . . . . . . . . . . . . . . . . . . 0
  + . . . . . . . . . . . . . . . . . . . . . . . . . 0
  """

const needles = """
  + + + + + + + + + + + + + + + + + + + + +
  . . . . . . . . . . . . . . . . . . . . .
  . . . . . . . . . . . . . . . . . . . . .
  . . . . . M . . . . . . . . . . . . . . .
  . . . . . M . . . . . . . . . . . . . . .
  . . . . . M . . . . . . . . . . . . . . .
  . . . . . M . . . . . . M M M M M M M . .
  . . . . . M . . . . . . . . . . . . . . .
  . . . . . M . . . . . . . . . . . . . . .
  . . . . . M . . . . . . . . . . . . . . .
  . . . . . . . . . . . . . . . . . . . . .
  . . . . . . . . . . . . . . . . . . . . .
  . . . . . . . . . . . . . . . . . . . . .
  . . . . . . . . . . . . . . . . . . . . .
  0 0 0 0 0 0 0 0 0 0 0 0 0 0 0 0 0 0 0 0 0
  """

const walls = """
  + . . . . . . . . . I . . . . . . . . . 0
  + . . . . . . . . . I . . . . . . . . . 0
  + . . . . . . . . . I . . . . . . . . . 0
  + . . . . . . . . . I . . . . . . . . . 0
  + . . . . . . . . . I . . . . . . . . . 0
  + . . . . . . . . . I . . . . . . . . . 0
  + . . . . . . . . . . . . . . . . . . . 0
  + . . . . . . . . . . . . . . . . . . . 0
  + . . . . . . . . . . . . . . . . . . . 0
  + . . . . . . . . . I . . . . . . . . . 0
  + . . . . . . . . . I I I I I I I . . . 0
  + . . . . . . . . . I . . . . . I . . . 0
  + . . . . . . . . . I . . . . . I . . . 0
  + . . . . . . . . . I . . . . . I . . . 0
  + . . . . . . . . . I . . . . . I . . . 0
  """
