// Every robot has the same three hatches, with five parts behind each. A part goes wrong in only
// one way, so a flaw also stands for the place where it's found.

pub type Hatch = head | chest | belly

pub table Flaw | hatch: Hatch | part: Str | label: Str | phrase: Str {
  wires        | :head        | "wires"   | "crossed"  | "crossed wires"
  candle       | :head        | "bulb"    | "candle"   | "a candle for a bulb"
  cookie       | :head        | "chip"    | "cookie"   | "a cookie for a chip"
  button       | :head        | "lens"    | "button"   | "a button for a lens"
  hanger       | :head        | "aerial"  | "hanger"   | "a hanger for an aerial"
  spoon        | :chest       | "gear"    | "spoon"    | "a spoon for a gear"
  potato       | :chest       | "battery" | "potato"   | "a potato for a battery"
  duck         | :chest       | "pump"    | "duck"     | "a duck for a pump"
  pickle       | :chest       | "fuse"    | "pickle"   | "a pickle for a fuse"
  egg          | :chest       | "gauge"   | "egg"      | "an egg for a gauge"
  banana       | :belly       | "spring"  | "banana"   | "a banana for a spring"
  sock         | :belly       | "filter"  | "sock"     | "a sock for a filter"
  daisy        | :belly       | "fan"     | "daisy"    | "a daisy for a fan"
  teapot       | :belly       | "boiler"  | "teapot"   | "a teapot for a boiler"
  carrot       | :belly       | "bolt"    | "carrot"   | "a carrot for a bolt"
}
