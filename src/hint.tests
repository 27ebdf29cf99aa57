import random { Rng }
import ./deal
import ./layout { Width }
import ./samples {
  FewLetters, all_orders, dealt, order_of, puzzle_of, stone_of, text_of, text_with_twins,
  two_letter_sentences,
}
import ./sentence

// The parts of a game that a hint reads and changes.
data Play { puzzle: Puzzle, ties: Ties, solution: Order }

fn Play.new(take puzzle: Puzzle, tied: [Join] = []) -> Play {
  Play { ties: Ties { by_player: tied }, solution: orders.original(puzzle.stone.width()), puzzle }
}

fn Play.hint(edit self) -> Hint? { give(edit @puzzle, edit @ties, edit @solution) }

fn hinted(text: Str, strips: [Strip]) -> (Join?, List<Strip>) {
  var play = Play(puzzle_of(text, strips))
  join = play.hint()?.join
  (join, play.puzzle.order.strips)
}

// It passes over joins that are made, and moves a correct run as one piece.
expect hinted("abcde", [2, 3, 0, 1, 4]) == (Join { left: 1, right: 2 }, [0, 1, 2, 3, 4])
expect hinted("abcde", [1, 0, 4, 3, 2]) == (Join { left: 0, right: 1 }, [0, 1, 4, 3, 2])

// The player has AB and AC, each with the other A. All that's missing is BA.
expect hinted("abac", [0, 3, 2, 1]) == (Join { left: 1, right: 0 }, [2, 1, 0, 3])

// The text is right, though the twins have traded places.
expect hinted("abac", [2, 1, 0, 3]) == (none, [2, 1, 0, 3])

// Ties the strips in these columns to the ones on their left, and takes a hint, which joins 0
// and 1.
fn hinted_with_ties(strips: [Strip], tied: [Size]) -> (List<Strip>, List<(Strip, Strip)>) {
  puzzle = puzzle_of("abcdef", strips)
  var play = Play(puzzle, tied.map(column => puzzle.order.join_at(column)))
  given = play.hint() else panic("the strips are out of order")
  expect given.join == Join { left: 0, right: 1 }
  expect play.ties.by_player.size + given.cuts.size == tied.size
  (play.puzzle.order.strips, given.cuts.map(cut => (cut.left, cut.right)))
}

// It brings along a tie, a right join and a tie, and stops at a wrong join that isn't tied.
expect hinted_with_ties([1, 3, 4, 2, 5, 0], [1, 3]) == ([5, 0, 1, 3, 4, 2], [])

// Where that would bring the partner too, it cuts the first wrong tie.
expect hinted_with_ties([1, 2, 5, 4, 0, 3], [1, 2, 3, 4]) == ([5, 4, 0, 1, 2, 3], [(2, 5)])

expect hinted_with_ties([5, 1, 0, 4, 3, 2], [3, 2, 1])
  == ([5, 0, 1, 4, 3, 2], [(5, 1), (1, 0), (0, 4)])

// The piece that it moves may end just short of the partner.
expect hinted_with_ties([1, 5, 0, 4, 3, 2], [1]) == ([0, 1, 5, 4, 3, 2], [])

test "there's nothing to join when only a worn letter is left" {
  var play = Play(puzzle_of("abc def", [0, 1, 2], worn: [(0, 1)]))
  expect play.hint() is none and not play.puzzle.is_won()
}

test "a hint still helps when every pair is right and the text is wrong" {
  var play = Play(puzzle_of("abaca", [0, 3, 2, 1, 4]))
  expect play.hint() is not none
  expect_hints_to_finish(play.puzzle)
}

test "after a hint, the player may still let twins trade places" {
  var play = Play(puzzle_of("see the sea", [1, 2, 5, 7, 8, 4, 3, 0, 6]))
  first = Join { left: 0, right: 1 }
  expect play.hint()?.join == first

  // The table reads SEA SEETHE, and has used the hint's SE for SEA.
  play.puzzle.move([1, 8, 6, 5, 2, 3, 4, 7], :after, 0)
  expect play.hint()?.join == Join { left: 7, right: 0 } and play.puzzle.is_won()
  expect play.puzzle.order.are_joined(first.left, first.right)
}

// Describes each pair of neighbors by the letters on its two strips.
fn pairs(stone: Stone, strips: [Strip]) -> List<Text> {
  faces = strips.map(strip => {
    List
      .filled_by(stone.layout.line_count(), line => stone.letter(line, strip) else '.')
      .utf8_lossy()
  })

  List.filled_by(faces.size - 1, at => "{faces[at]} {faces[at + 1]}")
}

fn expect_hints_to_finish(take puzzle: Puzzle) {
  stone = copy puzzle.stone
  wanted = pairs(stone, orders.original(stone.width()).strips)
  var play = Play(puzzle)
  for _ in 1..stone.width() {
    made = pairs(stone, play.puzzle.order.strips)
    missing = wanted.filter(pair => made.count(p => p == pair) < wanted.count(p => p == pair))
    join = play.hint()?.join else break
    pair = pairs(stone, [join.left, join.right])[0]
    expect wanted.has(pair)
    expect missing.has(pair) or missing.is_empty()
  }

  expect play.puzzle.is_arranged()
}

test "from every order of every small stone, hints give missing joins until it's done" {
  set_time_limit(120s)
  width = each(2..=5)
  for text in two_letter_sentences(each(width..=width + 2)) {
    for strips in all_orders(width) { expect_hints_to_finish(puzzle_of(text, strips)) }
  }
}

test "on a wide, worn stone with many twins, hints give missing joins until it's done" (
  letters: [FewLetters; 24],
  width: Width,
  seed: Int,
) {
  expect_hints_to_finish(dealt(text_of(letters), width, seed))
}

test "with no twins, a hint adds a correct join and undoes none" {
  for strips in all_orders(6).filter(strips => not strips.is_sorted()) {
    before = puzzle_of("as the ox plows", strips)
    var after = Play(before)
    join = after.hint()?.join else panic("the strips are out of order")
    expect join.right == join.left + 1 and not before.order.are_joined(join.left, join.right)
    expect after.puzzle.order.are_joined(join.left, join.right)
    for strip in 1..6 {
      if before.order.are_joined(strip - 1, strip) {
        expect after.puzzle.order.are_joined(strip - 1, strip)
      }
    }
  }
}

// Returns every way to tie neighbors on the table.
fn ways_to_tie(table: Order) -> List<List<Join>> {
  var ways: List<List<Join>> = [[]]
  for join in joins_of(table.strips) { ways += ways.map(ties => ties + [join]) }
  ways
}

test "with no twins, a hint cuts only wrong ties and undoes no right join, however they're tied" {
  for strips in all_orders(5).filter(strips => not strips.is_sorted()) {
    before = puzzle_of("as the ox plows", strips)
    for tied in ways_to_tie(before.order) {
      var after = Play(before, tied)
      given = after.hint() else panic("the strips are out of order")
      expect given.cuts.all(cut => cut.right != cut.left + 1)
      expect after.puzzle.order.has_joins(tied.filter(tie => not given.cuts.has(tie)))
      expect after.puzzle.order.has_joins(
        joins_of(strips).filter(join => join.right == join.left + 1)
      )
    }
  }
}

// Follows the rules for a hint word by word, on a stone with no twins. It returns the new order and
// the cuts.
fn modeled_hint(strips: [Strip], ties: [Join], join: Join) -> (List<Strip>, List<Join>) {
  links = joins_of(strips)
  var cuts = ties.filter(tie => tie.right == join.right or tie.left == join.left)
  var moved: List<Strip> = [join.right]
  for link in links {
    if moved.last() == link.left and (ties.has(link) or link.right == link.left + 1) {
      moved.push(link.right)
    }
  }

  if moved.has(join.left) {
    wrong = joins_of(moved).find_where(link => link.right != link.left + 1)
      else panic("right joins never lead back")
    cuts.push(joins_of(moved)[wrong])
    moved.truncate(wrong + 1)
  }

  rest = strips.filter(strip => not moved.has(strip))
  gap = 1 + (rest.find(join.left) else panic("the partner stays"))
  (rest[..gap] + moved + rest[gap..], links.filter(link => cuts.has(link)))
}

test "a hint picks the same join however the strips are tied, and moves and cuts as the rules say" {
  for strips in all_orders(5).filter(strips => not strips.is_sorted()) {
    before = puzzle_of("as the ox plows", strips)
    var untied = Play(before)
    join = untied.hint()?.join else panic("the strips are out of order")
    for tied in ways_to_tie(before.order) {
      var after = Play(before, tied)
      (order, cuts) = modeled_hint(strips, tied, join)
      expect after.hint() == Hint { join, cuts } and after.puzzle.order.strips == order
    }
  }
}

test "hints alone finish a small stone with twins, however it's tied" {
  set_time_limit(120s)
  text = each("abab", "aaba", "abaca", "ababa", "aabba")
  for strips in all_orders(text.size) {
    for tied in ways_to_tie(order_of(strips)) {
      var play = Play(puzzle_of(text, strips), tied)
      for _ in 1..text.size { _ = play.hint() }
      expect play.puzzle.is_won() and play.ties.hold_in(play.puzzle.order)
    }
  }
}

// Shuffles the pieces that these joins make of the order.
fn scattered(order: Order, joins: [Join], edit rng: Rng) -> Order {
  var pieces = List<List<Strip>>()
  for column, strip in order.strips {
    if column == 0 or not joins.has(order.join_at(column)) { pieces.push([]) }
    pieces[pieces.size - 1].push(strip)
  }

  rng.shuffle(edit pieces)
  order_of(pieces.flat_map(piece => piece))
}

fn some_joins(order: Order, edit rng: Rng) -> List<Join> {
  share = rng.float()
  joins_of(order.strips).filter(_ => rng.chance(share))
}

fn stone_with_twins(width: Width, edit rng: Rng) -> Stone {
  alphabet_size = 2 + rng.below(2)
  stone_of(text_with_twins(width + rng.below(3), alphabet_size, edit rng), width)
}

// Follows the rule word by word, by striking solutions off a list of them all. It returns those
// that a hint may go by.
fn modeled_solutions(all: [Order], table: Order, ties: Ties) -> List<Order> {
  var left = all.filter(solution => solution.has_joins(ties.by_hint + ties.by_player))
  if left.is_empty() {
    left = all.filter(solution => solution.has_joins(ties.by_hint))
  }

  var placed = Set<Strip>()
  for length in reverse 2..=table.size() {
    starts = List.filled_by(table.size() - length + 1, start => start)
    runs = starts.map(start => copy table.strips[start..start + length]).sorted()
    for home in starts {
      for run in runs {
        fitting = left.filter(solution => solution.strips[home..home + length] == run)
        if fitting.is_empty() or run.any(strip => placed.has(strip)) { continue }
        left = fitting
        placed.extend(run)
      }
    }
  }

  left
}

test "a hint goes by a solution with every tie, or else every =, and the longest runs" (seed: Int) {
  set_time_limit(120s)
  var rng = random.new(seed)
  width = 5 + rng.below(3)
  stone = stone_with_twins(width, edit rng)
  all = all_orders(width)
    .filter(strips => every column, strip in strips { stone.are_twins(strip, column) })
    .map(strips => order_of(strips))
  for _ in 0..10 {
    var play = Play(Puzzle(stone, orders.original(width)))
    for _ in 1..width {
      table = scattered(play.puzzle.order, play.ties.by_hint, edit rng)
      play.puzzle.arrange(table)
      tied = some_joins(table, edit rng).filter(tie => not play.ties.by_hint.has(tie))
      play.ties.by_player = tied
      allowed = modeled_solutions(all, table, play.ties)
      given = play.hint() else continue
      expect allowed.has(play.solution) and play.solution.has_joins([given.join])
      expect given.cuts.all(cut => not play.solution.has_joins([cut]))
    }
  }
}

test "on a stone of any width, hints cut none of the ties that one solution has" (
  width: Width,
  seed: Int,
) {
  var rng = random.new(seed)
  stone = stone_with_twins(width, edit rng)
  var solution = orders.original(width)
  for strip in 0..width {
    other = rng.below(width)
    if stone.are_twins(strip, other) { solution.swap_strips(strip, other) }
  }

  tied = some_joins(solution, edit rng)
  var play = Play(Puzzle(stone, scattered(solution, tied, edit rng)), tied)
  while play.hint() is some(given) { expect given.cuts.is_empty() }
}

// Tries A and B in each worn place, from this strip on.
fn can_win_by_guessing(puzzle: Puzzle, strip: Strip) -> Bool {
  if strip == puzzle.stone.width() { return puzzle.is_won() }
  if puzzle.stone.worn_lines[strip] is none { return can_win_by_guessing(puzzle, strip + 1) }
  "AB".bytes.any(letter => {
    var guessed = copy puzzle
    guessed.fill(strip, letter)
    can_win_by_guessing(guessed, strip + 1)
  })
}

test "a hint is withheld only from a player who can win without moving a strip" {
  var rng = random.new(1)
  for text in two_letter_sentences(each(4..=7)) {
    stone = deal.deal(sentence.parse(text), 4, edit rng).stone
    for strips in all_orders(4) {
      var play = Play(Puzzle(stone, order_of(strips)))
      can_win = can_win_by_guessing(play.puzzle, 0)
      expect (play.hint() is none) == can_win
    }
  }
}
