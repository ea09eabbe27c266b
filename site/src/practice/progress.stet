// A child's five emblems, each of which takes its color once she's steady with that difficulty.
import ../names { difficulty_name }
import ../parts/badges { Emblem, StandingBadge }
import ../rules/difficulty { Difficulty }
import ../rules/pupil { Pupil }

pub view Progress(pupil: Pupil) {
  <ul class="skills">
    for difficulty in Difficulty.all {
      standing = pupil.skill(difficulty).standing()
      <li>
        <Emblem difficulty={difficulty} is_filled={standing == :steady}/>
        {difficulty_name(difficulty)}
        <StandingBadge standing={standing}/>
      </li>
    }
  </ul>
}
