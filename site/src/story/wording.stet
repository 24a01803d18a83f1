// The game's answers, put into sentences.
import ../rules/tree { Objection }
import ./cast { Character }

pub fn objection(raised: Objection, cast: [Character]) -> Text {
  (robot, builder) = (cast[raised.robot].title, cast[raised.builder].title)
  "{builder} can’t have built {robot}: {builder} has {raised.flaw.phrase}, and {robot} doesn’t."
}
