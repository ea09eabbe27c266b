import ../names { level_name }
import ../rules/builder { Level }

pub view LevelSelect(level: Level, on.choose: Level, ...select) {
  <select value={level} on.change={on.choose(value)} ...>
    for choice in Level.all {
      <option value={choice.name}>{level_name(choice)}</option>
    }
  </select>
}
