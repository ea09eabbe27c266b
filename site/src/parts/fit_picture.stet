// Shows groups of the divisor laid end to end against the number that's being divided.
import messages
import ../rules/division { Digit, Step }

table Say | text: Literal? {
  picture(groups: Int, divisor: Int, partial: Int) | `{groups, plural, one {# group} other {# groups}} of {divisor}, measured against {partial}`
}

Say is translated

const picture_width = 300

// One more group is outlined if it would still fit, or if none has been tried.
pub view FitPicture(step: Step, groups: Digit) {
  has_spare = groups == 0 or groups < step.digit()
  shown = if has_spare { groups + 1 } else { groups }
  longest = max(step.partial, shown * step.divisor)
  bar_width = step.partial * picture_width / longest
  label = say(:picture(groups, step.divisor, step.partial))

  <svg class="fit" viewBox="-2 0 304 58" role="img" aria-label={label}>
    <rect class="whole" y="2" width="{bar_width}" height="24" rx="4"/>
    <text x="{max(10, bar_width / 2)}" y="19">"{step.partial}"</text>
    for index in 0..shown {
      left = index * step.divisor * picture_width / longest
      right = (index + 1) * step.divisor * picture_width / longest
      <rect
        class="group"
        class.spare={index >= groups}
        class.over={index >= step.digit()}
        x="{left + 1}"
        y="31"
        width="{right - left - 2}"
        height="24"
        rx="4"
      />
      <text x="{(left + right) / 2}" y="48">"{step.divisor}"</text>
    }
    <line x1="{bar_width}" x2="{bar_width}" y1="0" y2="58"/>
  </svg>
}
