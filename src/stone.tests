import ./sentence as sentences

// A B A
// C D C
// E . .
fn sample() -> Stone { carve(sentences.parse("aba cdc e"), 3, :rightward) }

test "a strip holds a letter from each line that reaches it" {
  stone = sample()
  expect List.filled_by(3, line => stone.letter(line, 0)) == ['A', 'C', 'E']
  expect List.filled_by(3, line => stone.letter(line, 1)) == ['B', 'D', none]
}

test "a short sentence gets one strip for each letter" {
  expect carve(sentences.parse("ox"), 9, :leftward).width() == 2
}

test "twins match on every line, bare stone included" {
  expect not sample().are_twins(0, 2)
  expect carve(sentences.parse("aba cdc"), 3, :rightward).are_twins(0, 2)
}

test "wear spares bare stone, and the only letter that tells two strips apart" {
  expect sample().may_wear(0, 0)
  expect not sample().may_wear(2, 1)
  expect not sample().may_wear(2, 0)
}
