// A sitting with the engraver: takes each line that the player types, and returns the reply.
import ./command { Order }
import ./display
import ./history { History }
import ./plate { End, Plate, openings }
import ./reading { read_words }
import ./vocabulary { Vocabulary }
import ./word { Word }

pub type Workshop { known: Vocabulary, history: History, pub readonly is_open: Bool = true }

pub fn Workshop.new() -> Workshop {
  Workshop { known: vocabulary.standard(), history: History() }
}

pub fn greeting() -> List<Text> {
  [
    "THE TWO-WAY INSCRIPTION",
    "",
    "A blank plate spins on the engraver's bench. Whatever is cut on its rim must read the same "
      + "in both directions. Offer a word, and he will answer at the opposite end. /help lists "
      + "the commands.",
  ]
}

pub fn Workshop.reply(edit self, line: [u8]) -> List<Text> {
  typed = command.parse(line) catch mistake { return [mistake.message] }
  match typed {
    :offer(words, end) => @offer(words, end)
    :look => @show()
    :order(:undo) => @undo()
    :order(:new) => @start_again()
    :order(:help) => help()
    :order(:quit) => {
      @is_open = false
      ["The plate spins down."]
    }
  }
}

fn Workshop.offer(edit self, words: [Word], chosen_end: End?) -> List<Text> {
  plate = @history.current() else {
    @history.record(openings(words, 1)[0])
    return @show()
  }

  end = chosen_end else (plate.overhang()?.end.opposite() else :right)
  extended = plate.extended(end, words)
    else return ["That does not mirror the hanging letters, so it is not cut."] + @show()

  @history.record(extended)
  @show()
}

fn Workshop.undo(edit self) -> List<Text> {
  if not @history.undo() { return ["There is nothing to take back."] }
  ["He burnishes the last turn away."] + @show()
}

fn Workshop.start_again(edit self) -> List<Text> {
  if @history.current() is not none { @history.record(none) }
  @show()
}

fn Workshop.show(self) -> List<Text> {
  plate = @history.current() else return ["The plate is blank. Offer any word."]
  text = read_words(@known, plate.words).text()
  hanging = plate.overhang() else return ["", "    {text}", "", "The inscription is closed."]
  [
    "",
    "    {display.marked(text, plate)}",
    "",
    "Hanging on the {hanging.end.name}: {display.hanging_letters(hanging)}. "
      + "The {hanging.end.opposite().name} end wants {display.wanted_letters(hanging)}",
  ]
}

fn help() -> List<Text> {
  var lines: List<Text> = [
    "  WORDS         offer a word or a phrase for the end that wants letters",
    "  /left WORDS   offer them for the left end",
    "  /right WORDS  offer them for the right end",
  ]
  for order in Order.all { lines.push("  /{order.name.pad_end(12)} {order.summary}") }
  lines + ["[Brackets] hold the hanging letters, and (a) or | marks the middle."]
}
