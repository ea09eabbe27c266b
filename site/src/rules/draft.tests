import ../testing/pencil { strokes }

fn after(keys: Str, direction: Direction = :from_left) -> Draft {
  var draft = Draft {}
  for stroke in strokes(keys, direction) { draft.apply(stroke, 3) }
  draft
}

fn boxes(keys: Str, direction: Direction = :from_left) -> (Digit?, Written?, Written?) {
  attempt = after(keys, direction).attempt()
  (attempt.digit, attempt.product, attempt.remainder)
}

expect boxes("7161r05") == (7, 161, 5)
expect boxes("6831r21", :from_units) == (6, 138, 12)
expect boxes("71619") == (7, 161, none)
expect boxes("7161r5p14") == (7, 14, none)
expect boxes("r5") == (5, none, none)

expect boxes("7161r5<") == (7, 161, none)
expect boxes("7161r5<<") == (7, none, none)
expect boxes("7161r5<<<<") == (none, none, none)

expect boxes("7161r5d6") == (6, none, none)
expect boxes("7161r5d7") == (7, 161, 5)
expect boxes("716d7161") == (7, 161, none)

expect after("8!7<7!6").abandoned_digits() == [8, 7]
expect after("6!6").abandoned_digits() == []
expect after("6r1").first_blank() == :product

expect boxes("7e161e5") == (7, 161, 5)
expect boxes("e7161r5d7e14") == (7, 14, none)

test "Enter hands in a step that's written in full, or a 0 that has had one Enter" {
  for keys in ["0e", "0er", "0e0e2", "7161r5", "7161r5p", "7161r5d7e"] {
    expect after(keys).is_ready_for_enter()
  }

  for keys in ["e", "e0", "0r", "00<", "0ed0", "0e0e", "7e", "7161r5d7", "7161r5d7r"] {
    expect not after(keys).is_ready_for_enter()
  }
}
