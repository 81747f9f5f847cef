import ./helpers { phrase }

expect parse("  Madam, I’m—'Adam'! ") == :offer(phrase("Madam I'm Adam"), none)
expect parse("/left a man") == :offer(phrase("a man"), :left)
expect parse("/RIGHT\tpanama") == :offer(phrase("panama"), :right)
expect parse("/Undo") == :undo
expect parse("undo") == :offer(phrase("undo"), none)
expect parse("3") == :pick(3)
expect parse(" ") == :look
expect parse("/Teach rete, O’er") == :change(:teach(phrase("rete O'er")))
expect parse("/ban\tReg") == :change(:ban(phrase("Reg")))
expect parse("/nonames ") == :change(:no_names)
expect parse("/WORDS") == :show_lists
expect parse("/Keep  ../My café 2.txt ") == :keep("../My café 2.txt")

expect parse("café") fails :not_letters
expect parse("r2d2") fails :not_letters
expect parse([0xff]) fails :not_letters
expect parse("?! '") fails :no_word
expect parse("/left") fails :no_word
expect parse("/undo twice") fails :unknown_command
expect parse("/teach zebu r2d2") fails :not_letters
expect parse("/ban") fails :no_word
expect parse("/nonames Reg") fails :unknown_command
expect parse("/words taught") fails :unknown_command

const gaps: List<Text> = [" ", "\t", ", ", "-", "—", "... ", "' '", "\u{a0}", "/", "“"]
const spellings: List<Text> = ["a", "Z", "I'm", "O’er", "LEFT", "undo", "rock'n'roll"]

test "an offer has each word that was typed, in order" (
  first: u8,
  rest: List<(u8, u8)>,
  end: End?,
) {
  var typed: List<Text> = [spellings[Int(first) % spellings.size]]
  var line = (end.map(side => "/{side.name} ") else "") + typed[0]
  for (gap, spelling) in rest {
    typed.push(spellings[Int(spelling) % spellings.size])
    line += gaps[Int(gap) % gaps.size] + typed[typed.size - 1]
  }

  expect parse(line) == :offer(phrase(typed.join(" ").replace("’", "'")), end)
}
