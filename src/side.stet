// The ship or the hall, as the screens name and color it, and its half of a night.
import extra/tui { Color }
import ./dream { Dream, Reading }
import ./game { Game }
import ./night { Night, Readings, Sleeper }
import ./words { Noun }

pub table Side | sleeper_name: Str | place: Str     | color: Color {
  ship         | "Mara"            | "ship"         | :cyan
  hall         | "Ivo"             | "concert hall" | :yellow
}

pub fn Side.other(self) -> Side {
  if self is :ship { :hall } else { :ship }
}

pub fn Side.dream(self, game: Game) -> read Dream {
  if self is :ship { game.chapter.ship } else { game.chapter.hall }
}

pub fn Side.sleeper(self, night: Night) -> read Sleeper {
  if self is :ship { night.ship } else { night.hall }
}

pub fn Side.reading(self, readings: Readings) -> read Reading {
  if self is :ship { readings.ship } else { readings.hall }
}

pub fn Side.is_left_out(self, readings: Readings) -> Bool {
  @other().reading(readings).makes_sense() and not @reading(readings).makes_sense()
}

pub fn Side.spelling(self, noun: Noun) -> Text {
  if self is :ship { noun.aboard } else { noun.name }
}
