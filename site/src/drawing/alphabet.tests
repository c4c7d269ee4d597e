import ../rules/crossings { Crossing, briefing }

pub fn can_write(text: Str) -> Bool {
  spell(text.replace(" ", "")).letters.all(letter => not letter.strokes.is_empty())
}

expect spell("an").letters.map(letter => letter.x) == [0.0, 12.0] and spell("an").width == 20.0
expect not can_write("é")

test "he can write every title and briefing" {
  crossing = each(Crossing.all)
  expect can_write(crossing.title) and can_write(briefing(crossing))
}
