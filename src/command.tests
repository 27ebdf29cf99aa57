expect parse("") == :show
expect parse("  QUIT ") == :quit
expect parse("hint") == :act(:hint)
expect parse("Undo") == :act(:undo)
expect parse("swap 3 12") == :act(:swap(3, 12))
expect parse("3, 7, 2") == :act(:join([3, 7, 2]))
expect parse("join 3 7") == :act(:join([3, 7]))
expect parse("Tie 3, 7 2") == :act(:tie([3, 7, 2]))
expect parse("untie 3, 7") == :act(:untie(:between(3, 7)))
expect parse("untie 3") == :act(:untie(:piece(3)))
expect parse("untie ALL") == :act(:untie(:all))
expect parse("move 3 7 before 2") == :act(:move([3, 7], :before, 2))
expect parse("Move 3 After 2") == :act(:move([3], :after, 2))
expect parse("fill 3 e") == :act(:fill(3, 'E'))
expect parse("fill 3 ?") == :act(:fill(3, none))

expect parse(each("dance", "hint 3", "undo 2", "quit now")) fails :unknown
expect parse([0xff]) fails :unknown
expect parse(each("3", "3 e", "join", "join 3")) fails :bad_join
expect parse(each("tie", "tie 3", "tie 3 e", "tie all")) fails :bad_tie
expect parse(each("untie", "untie e", "untie 1 2 3", "untie all 3")) fails :bad_untie
expect parse(each("swap", "swap 3", "swap 1 2 3", "swap 1 99999999999999999999")) fails :bad_swap

expect parse(
  each("move", "move after 2", "move 3 2", "move 3 onto 2", "move x after 2")
) fails :bad_move

expect parse(each("fill 3", "fill e 3", "fill 3 ee", "fill 3 4", "fill 3 é")) fails :bad_fill

test "each example in the help is a different command" {
  commands = help.lines().map(line => parse(line.cut_text("  ").0))
  expect commands.all(command => commands.count(each => each == command) == 1)
}
