// Two children at problems that have been worked out by hand. Their records have only the fields
// that every release knows.

// Sisa has 7459 ÷ 23, whose steps are 74 − 69 = 5, 55 − 46 = 9 and 99 − 92 = 7.
pub fn saved_sisa(solved: Int = 0, name: Str = "Sisa") -> Text {
  "\{\"name\": \"{name}\", \"solved\": {solved},"
    + `"level": "highland", "work": {"problem": {"dividend": 7459, "divisor": 23}},`
    + `"target": {"level": "highland", "difficulty": "subtraction", "index": 1}}`
}

// Inti has 7028 ÷ 7, which is 1004.
pub const saved_inti = `{"name": "Inti", "level": "hillside",`
  + `"work": {"problem": {"dividend": 7028, "divisor": 7}},`
  + `"target": {"level": "hillside", "difficulty": "zero", "index": 1}}`

// Their ids start at 1.
pub fn saved_class(pupils: [Text]) -> Text {
  entries = List.filled_by(pupils.size, index => "[{index + 1}, {pupils[index]}]")
  "\{\"next_id\": {pupils.size + 1}, \"pupils\": [{entries.join(", ")}]}"
}
