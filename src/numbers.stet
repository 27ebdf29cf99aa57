// Finds the strips and the pieces that the player names by their numbers.
part of game

fn Game.find_strip(self, number: Int) -> Strip {
  claim succeeds == @has_strip(number)
  claim if succeeds { result == @strip_numbered(number) }

  // A number means the strip that the picture gives that number to.
  claim if succeeds { picture.number(@dealt, result) == number }

  if number < 1 or number > @dealt.size() { fail Refusal.no_such_strip(number) }
  @dealt.strips[number - 1]
}

spec fn Game.has_strip(self, number: Int) -> Bool { 1 <= number <= @puzzle.stone.width() }

// The strip that's drawn under this number, if there's such a number.
spec fn Game.strip_numbered(self, number: Int) -> Strip {
  claim result < @puzzle.stone.width()

  @dealt.strips[if @has_strip(number) { number - 1 } else { 0 }]
}

fn Game.find_strips(self, numbers: [Int]) -> List<Strip> {
  claim succeeds == @are_different_strips(numbers)
  claim if succeeds { result == @strips_numbered(numbers) and are_distinct(result) }

  var strips = List<Strip>()
  for at, number in numbers {
    invariant @are_different_strips(numbers[..at])
      and strips == @strips_numbered(numbers[..at])
      and are_distinct(strips)

    strip = @find_strip(number)
    if strips.has(strip) { fail Refusal.named_twice(number) }
    strips.push(strip)
  }

  strips
}

spec fn Game.are_different_strips(self, numbers: [Int]) -> Bool {
  are_distinct(numbers) and every number in numbers { @has_strip(number) }
}

spec fn Game.strips_numbered(self, numbers: [Int]) -> [Strip] {
  numbers.map(number => @strip_numbered(number))
}

fn Game.pieces(self) -> Pieces { Pieces { table: @puzzle.order, ties: @ties } }

fn Game.expand(self, named: [Strip]) -> List<Strip> {
  proved require every strip in named { strip < @dealt.size() }

  @pieces().expand(named) catch NamedTwice { strip } { fail @piece_named_twice(strip) }
}

fn Game.piece_named_twice(self, strip: Strip) -> Refusal {
  proved require strip < @dealt.size()
  claim never panics

  :piece_named_twice(picture.label(@pieces().piece_of(strip), @dealt, @ties))
}

spec fn Game.strips_listed(self, numbers: [Int]) -> [Strip] {
  @pieces().whole(@strips_numbered(numbers))
}

spec fn Game.is_list_of_pieces(self, numbers: [Int]) -> Bool {
  @are_different_strips(numbers) and @pieces().are_named_once(@strips_numbered(numbers))
}

spec fn Game.are_different_pieces(self, a: Int, b: Int) -> Bool {
  @has_strip(a)
    and @has_strip(b)
    and not @pieces().share_a_piece(@strip_numbered(a), @strip_numbered(b))
}
