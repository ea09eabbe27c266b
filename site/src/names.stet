// The words that several screens share.
import messages
import ./rules/builder { Level }
import ./rules/difficulty { Difficulty }
import ./rules/skill { Standing }

table Say                            | text: Literal? {
  level(level: Level)                | `{level, select, valley {Valley} hillside {Hillside} highland {Highland} other {Summit}}`
  difficulty(difficulty: Difficulty) | `{difficulty, select, trial_guess {Trial guesses} subtraction {Subtraction} zero {Zeros} large_remainder {Remainders} other {Products}}`
  standing(standing: Standing)       | `{standing, select, unseen {Not met yet} steady {Steady} practicing {Practicing} other {Needs help}}`
}

Say is translated

pub fn level_name(level: Level) -> Text { say(:level(level)) }
pub fn difficulty_name(difficulty: Difficulty) -> Text { say(:difficulty(difficulty)) }
pub fn standing_name(standing: Standing) -> Text { say(:standing(standing)) }
