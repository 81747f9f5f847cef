// A sitting with the engraver: takes each line that the player types, and returns the reply. The
// screen is laid out in display.stet.
import io
import ./command
import ./display
import ./engraver { Proposal }
import ./history { History, Turn }
import ./lists { Change, Lists, is_allowed }
import ./plate { End, Plate, openings }
import ./search { Searcher }
import ./turns
import ./vocabulary { Vocabulary }
import ./word { Phrase, Word, spell }
import ./word_file { Contents, HoldsSomethingElse, Keeper }

// He would rather not close an inscription until it has grown by this many letters.
const worthy_letters = 26

// How many places he considers for the middle.
const max_openings = 6

pub type Workshop {
  own: Vocabulary,  // His words before any are taught or banned.
  seed: Int?,
  history: History,
  searcher: Searcher,
  keeper: Keeper,  // It's outside the history, since an undo doesn't unwrite a file.
  pub readonly is_open: Bool = true,
}
  // He is just as the history's changes make him, so an undo puts him back too.
  claim identical(@searcher, searcher_for(@own, @seed, @history.changes()))

  // All that he proposes or cuts is among these words, and none of them is banned or forgotten.
  claim every entry in @searcher.known.entries {
    is_allowed(@own, @history.changes(), entry.word.key())
  }

// The sitting starts with the lists that were given, and no undo takes those back.
pub fn Workshop.new(
  take own: Vocabulary,
  seed: Int? = none,
  given: Contents = Contents {},
) -> Workshop {
  history = History(given.changes)
  searcher = searcher_for(own, seed, history.list_changes())
  Workshop { own, seed, history, searcher, keeper: Keeper(given) }
}

fn searcher_for(own: Vocabulary, seed: Int?, changes: [Change]) -> Searcher {
  claim every entry in result.known.entries { is_allowed(own, changes, entry.word.key()) }

  // He lacks no word that he may use, whether it's his own or taught.
  claim every entry in own.entries {
    if is_allowed(own, changes, entry.word.key()) { result.known.has(entry.word) }
  }

  claim every key: Text {
    if own.find(key) is none and is_allowed(own, changes, key) {
      any entry in result.known.entries { entry.word.key() == key }
    }
  }

  // He counts as taught just the words that he may use and that were never his own. So lifting a
  // ban doesn't make one.
  claim every word: Word {
    if not own.is_taught(word) {
      result.known.is_taught(word)
        == (own.find(word.key()) is none and is_allowed(own, changes, word.key()))
    }
  }

  Searcher(Lists(own, changes).vocabulary(own), seed)
}

// An undo restores the history, and the same history gives the same proposals.
pub proof fn proposals_follow_history(one: Workshop, other: Workshop) {
  require identical(one.own, other.own), one.seed == other.seed, one.history == other.history
  claim one.proposals() == other.proposals()
}

pub fn Workshop.reply(edit self, line: [u8]) -> List<Text> {
  spec known = (old @searcher).known
  spec before = old @history

  // Nothing else changes him, so to restore the history is to restore the game.
  claim identical(@own, old @own) and @seed == old @seed
  claim if @history == before { identical(@searcher, old @searcher) }

  // Each line does what it asks for and no more, and one that can't be read changes nothing.
  claim if command.parse(line) returns typed {
    match typed {
      :offer(words, end) => turns.after_offer(known, before, words, end, @history)
      :pick(number) => turns.after_pick(known, before, (old self).proposals(), number, @history)
      :finish => turns.after_finish(before, (old self).proposals(), @history)
      :new => turns.after_new(before, @history)
      :undo => turns.after_undo(before, @history)
      :change(change) => turns.after_change(@own, before, change, @history)
      :look | :show_lists | :keep(_) | :hint | :help | :quit => @history == before
    }
  } else {
    @history == before
  }

  // Only a change or an undo touches the lists.
  claim if command.parse(line) returns typed {
    typed is :change(_) | :undo or @history.changes() == before.changes()
  }

  // Once words have been banned, he has none of them, however they're capitalized.
  claim if command.parse(line) returns typed {
    if typed is :change(:ban(words)) {
      every word in words {
        every entry in @searcher.known.entries { entry.word.key() != word.key() }
      }
    }
  }

  // Only an undo or a blank plate takes letters away, or moves the middle.
  claim if @history.turns.size >= before.turns.size
      and before.current() is some(was)
      and @history.current() is some(now) {
    now.keeps(was)
  }

  // After each turn and each undo, the player sees the plate that's now on the bench.
  claim if @history != before { shows(result, @history) }

  typed = command.parse(line) catch mistake { return [mistake.message] }
  match typed {
    :offer(words, end) => @offer(words, end) + display.command_reminder(words)
    :pick(number) => @pick(number)
    :look => @show()
    :change(change) => @change_lists(change)
    :show_lists => display.word_lists(@lists())
    :keep(file_name) => @keep(file_name)
    :hint => @hint()
    :finish => @finish()
    :undo => @undo()
    :new => @start_again()
    :help => display.help()
    :quit => {
      @is_open = false
      ["The plate spins down."]
    }
  }
}

fn Workshop.offer(edit self, words: Phrase, chosen_end: End?) -> List<Text> {
  claim turns.after_offer(@searcher.known, old @history, words, chosen_end, @history)
  claim @history.changes() == (old @history).changes()
  claim shows(result, @history)

  placings = placings(@history.current(), words, chosen_end)
  if placings.is_empty() {
    return ["That does not mirror the hanging letters, so it is not cut."] + @show()
  }

  plate = engraver.choose(@searcher, placings, @desired_growth(placings[0]))
  end = end_played(@history.current(), plate)
  prove turns.is_placing(@history.current(), words, chosen_end, plate, end)
  @take_turn(plate, end)
}

// The end where the player's words went to make `placed`. The engraver may have chosen it, and he
// returns only the plate. A first offer counts as being at the end where it hangs.
fn end_played(current: read Plate?, placed: Plate) -> End? {
  before = current else return placed.overhang()?.end

  // The middle is counted from the left end, so only words on the left change that count.
  if placed.half_letters() == before.half_letters() { End.right } else { End.left }
}

// Each plate that the player's words could make.
fn placings(current: read Plate?, words: [Word], chosen_end: End?) -> List<Plate> {
  claim (result.size > 0) == turns.accepts(current, words, chosen_end)
  claim every placed in result {
    if current is some(plate) {
      any end: End {
        turns.is_for(end, plate, chosen_end) and placed.adds(plate, end, words)
      }
    } else {
      placed.words == words
    }
  }

  plate = current else return openings(words, max_openings)
  only_end = chosen_end else plate.overhang()?.end.opposite()
  ends: List<End> = if only_end is some(end) { [end] } else { [:right, :left] }
  ends.filter_map(end => plate.extended(end, words))
}

fn Workshop.pick(edit self, number: Int) -> List<Text> {
  claim turns.after_pick(@searcher.known, old @history, (old self).proposals(), number, @history)
  claim @history.changes() == (old @history).changes()
  claim if @history != old @history { shows(result, @history) }

  proposals = @proposals()
  if not (1 <= number <= proposals.size) { return ["He has made no proposal with that number."] }
  cut = proposals[number - 1].cuts[0]
  @take_turn(cut.plate, cut.end)
}

// Records the player's words together with his answer, so that one undo takes back both.
fn Workshop.take_turn(edit self, plate: Plate, players_end: End?) -> List<Text> {
  claim @history.follows(old @history)
  claim @history.changes() == (old @history).changes()
  claim @history.current() is some(last)
    and turns.is_answered(@searcher.known, plate, players_end, last)
  claim shows(result, @history)

  hanging = plate.overhang() else return @leave(plate, "Your word closes it.")
  if hanging.end != players_end {
    return @leave(plate, "Letters still hang at his end, so he waits for you.")
  }

  cuts = engraver.answer(@searcher, plate, @desired_growth(plate))
  last = cuts.last() else return @leave(
    plate,
    "He sees no ending from here, and holds his chisel. Go on by yourself, or /undo.",
  )
  phrase = engraver.words_of(cuts).map(word => word.spelling).join(" ")
  @leave(last.plate, "He answers on the {last.end.name}: \"{phrase}\".")
}

fn Workshop.finish(edit self) -> List<Text> {
  claim turns.after_finish(old @history, (old self).proposals(), @history)
  claim @history.changes() == (old @history).changes()
  claim if @history != old @history { shows(result, @history) }

  if @history.current()?.overhang() is none { return ["No letters are hanging."] }
  proposals = @proposals()
  best = proposals.first_where(proposal => proposal.has_ending())
    else return ["He sees no ending from here. Go on by yourself, or /undo."]
  @leave(best.last_plate(), "He bends to the plate, and cuts the ending.")
}

// Ends a turn with this plate on the bench, and explains it if it's closed.
fn Workshop.leave(edit self, plate: Plate, remark: Str) -> List<Text> {
  claim @history.follows(old @history) and @history.current() == plate
  claim @history.changes() == (old @history).changes()
  claim shows(result, @history)

  @history.record(Turn { plate })
  var lines: List<Text> = [remark] + @show()
  if plate.is_closed() { lines += display.closing_speech(@searcher.known, plate) }
  lines
}

fn Workshop.undo(edit self) -> List<Text> {
  changed_lists = not @history.last().changes.is_empty()
  if not @history.undo() { return ["There is nothing to take back."] }
  if changed_lists {
    @searcher = searcher_for(@own, @seed, @history.list_changes())
  }

  ["He burnishes the last turn away."] + @show()
}

fn Workshop.start_again(edit self) -> List<Text> {
  if @history.current() is not none { @history.record(Turn { plate: none }) }
  @show()
}

fn Workshop.lists(self) -> Lists { Lists(@own, @history.list_changes()) }

fn Workshop.change_lists(edit self, change: Change) -> List<Text> {
  claim turns.after_change(@own, old @history, change, @history)
  claim if @history != old @history { shows(result, @history) }

  var revised = @lists()
  count = revised.apply(@own, change)
  if count == 0 { return ["That changes nothing."] }
  @history.record(Turn { plate: @history.current(), changes: [change] })
  @searcher = searcher_for(@own, @seed, @history.list_changes())
  verb = if change is :teach(_) { "learns" } else { "gives up" }
  ["He {verb} {count.with_noun("word", "words")}."] + @show()
}

fn Workshop.keep(edit self, file_name: Str) -> List<Text> {
  @keeper.save(file_name, @lists()) catch e {
    return match e {
      HoldsSomethingElse(_) => ["That file holds something else. Choose another name."]
      io.Error(_) => ["He can't write that file."]
    }
  }

  ["The lists are kept."]
}

fn Workshop.proposals(self) -> List<Proposal> {
  plate = @history.current() else return []
  engraver.propose(@searcher, plate, @desired_growth(plate))
}

// How many more letters he'd like on this plate. He counts from when it was last blank or closed.
fn Workshop.desired_growth(self, plate: Plate) -> Int {
  settled = @history.turns.last_where(turn => turn.plate?.overhang() is none)
    else panic("the first plate is blank")
  settled_letters = if settled.plate is some(past) { spell(past.words).size } else { 0 }
  settled_letters + worthy_letters - spell(plate.words).size
}

// Whether the plate that's on the bench, if there is one, is among these lines.
spec fn shows(lines: [Text], history: History) -> Bool {
  plate = history.current() else return true
  any line in lines { display.is_inscription(line, plate) }
}

fn Workshop.show(self) -> List<Text> {
  claim shows(result, @history)
  claim if @history.current()?.overhang() is not none {
    display.ends_with_proposals(result, @proposals())
  }

  plate = @history.current() else return ["The plate is blank. Offer any word."]
  display.screen(@searcher.known, plate, @proposals())
}

fn Workshop.hint(self) -> List<Text> {
  claim display.lists_endings(result, @proposals())

  display.hints(@searcher.known, @proposals())
}
