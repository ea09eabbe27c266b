// The marks that stand for a difficulty, and for how a child is doing with it.
import ../names { standing_name }
import ../rules/difficulty { Difficulty }
import ../rules/skill { Standing }

table symbol(difficulty: Difficulty) -> Str {
  :trial_guess     => "?"
  :subtraction     => "−"
  :zero            => "0"
  :large_remainder => "<"
  :product         => "×"
}

pub view Emblem(difficulty: Difficulty, is_filled: Bool = true) {
  <span class="emblem emblem-{difficulty.name}" class.filled={is_filled} aria-hidden="true">
    {symbol(difficulty)}
  </span>
}

table tone(standing: Standing) -> Literal {
  :unseen            => "muted"
  :steady            => "success"
  :practicing        => "warning"
  :needs_explanation => "danger"
}

pub view StandingBadge(standing: Standing) {
  <span class="badge {tone(standing)}">{standing_name(standing)}</span>
}
