// The words that several screens share.
import messages
import ./rules/builder { Level }

table Say  | text: Literal? {
  valley   | `Valley, like 852 ÷ 6`
  hillside | `Hillside, like 25193 ÷ 7`
  highland | `Highland, like 7452 ÷ 23`
  summit   | `Summit, like 318406 ÷ 74`
}

Say is translated

pub fn level_name(level: Level) -> Text {
  say(match level {
    :valley => :valley
    :hillside => :hillside
    :highland => :highland
    :summit => :summit
  })
}
