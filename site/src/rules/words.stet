// Sentences that tell the player what happened.
import ./cast { name_of }
import ./puzzle { Miss }

pub fn describe_miss(miss: Miss) -> Text {
  did = if miss.heard is some(evening) { "rang on evening {evening}" } else { "never rang" }
  should = if miss.wanted is some(evening) { "ring on evening {evening}" } else { "never ring" }
  "{name_of(miss.who)} {did}, but should {should}."
}
