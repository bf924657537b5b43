// The chapters that come with the game, in the order of the night.
import ./chapters/tuning
import ./chapters/fog
import ./chapters/fishing
import ./chapters/organ
import ./chapters/dawn
import ./night { Chapter }

pub const chapters: List<Chapter> = [
  tuning.chapter,
  fog.chapter,
  fishing.chapter,
  organ.chapter,
  dawn.chapter,
]
