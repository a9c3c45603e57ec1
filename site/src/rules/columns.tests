import ./helpers { fine_day }

// Otherwise a box would drop what's being typed in it.
test "a column gives back what was typed as its format respells it, and touches no other" {
  before = fine_day().morning.reading(12)
  for column in Column.all {
    for text in ["", "049", "-5", "100", "131", "8 to 12", "10-10", "s", "sw to s", "vrb", "N-S"] {
      var reading = copy before
      column.fill(edit reading, text)
      expect column.answer_in(reading) == column.format().respell(text)
      expect Column.all.all(it => it == column or it.answer_in(reading) == it.answer_in(before))
    }
  }
}
