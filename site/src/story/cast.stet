// The fourteen robots' names and looks, which are dealt afresh for each case and are never a clue.
import random

pub type Head = box | dome | bucket | round
pub type Feet = legs | wheel | treads

pub table Character | title: Str | paint: Literal | head: Head | feet: Feet {
  ada               | "Ada"      | "#f2b84b"      | :dome      | :legs
  boris             | "Boris"    | "#ee7b62"      | :box       | :treads
  clank             | "Clank"    | "#9fb4c4"      | :bucket    | :legs
  dot               | "Dot"      | "#f5a3bd"      | :round     | :wheel
  edna              | "Edna"     | "#b9a0e6"      | :dome      | :treads
  fizz              | "Fizz"     | "#c5dc62"      | :round     | :legs
  gus               | "Gus"      | "#f29a52"      | :bucket    | :wheel
  hob               | "Hob"      | "#6cc5e8"      | :box       | :legs
  ivy               | "Ivy"      | "#6fc98c"      | :dome      | :wheel
  jinx              | "Jinx"     | "#de88d0"      | :bucket    | :treads
  klaus             | "Klaus"    | "#e9e2cf"      | :box       | :wheel
  lug               | "Lug"      | "#c9a27c"      | :round     | :treads
  mabel             | "Mabel"    | "#7fe0d0"      | :box       | :legs
  nub               | "Nub"      | "#8ea2f2"      | :dome      | :legs
}

// Who plays each robot. This has a stream of its own, apart from the one that draws the family.
pub fn deal(seed: Int) -> List<Character> {
  var rng = random.stream(seed, 1)
  rng.sample(Character.all, Character.all.size)
}
