import ./helpers { phrase }

expect parse("  Madam, I’m—'Adam'! ") == :offer(phrase("Madam I'm Adam"), none)
expect parse("/left a man") == :offer(phrase("a man"), :left)
expect parse("/RIGHT\tpanama") == :offer(phrase("panama"), :right)
expect parse("/Undo") == :order(:undo)
expect parse("undo") == :offer(phrase("undo"), none)
expect parse("3") == :pick(3)
expect parse(" ") == :look

expect parse("café") fails :not_letters
expect parse("r2d2") fails :not_letters
expect parse([0xff]) fails :not_letters
expect parse("?! '") fails :no_word
expect parse("/left") fails :no_word
expect parse("/undo twice") fails :unknown_command
