import ../names { level_name }
import ../rules/builder { Level }

table example(level: Level) -> Str {
  :valley   => "852 ÷ 6"
  :hillside => "25193 ÷ 7"
  :highland => "7452 ÷ 23"
  :summit   => "318406 ÷ 74"
}

pub view LevelSelect(level: Level, on.choose: Level, has_examples: Bool = true, ...select) {
  <select value={level} on.change={on.choose(value)} ...>
    for choice in Level.all {
      name = level_name(choice)
      <option value={choice.name}>
        {if has_examples { "{name} ({example(choice)})" } else { name }}
      </option>
    }
  </select>
}
