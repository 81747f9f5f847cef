// Plays generated games through the workshop, and checks each reply against a plain model.
import ./board { Board, Side, around_rim, backward, only_letters }
import ./replies { announced, description, is_inscription, is_numbered, is_rim_row, numbered_word }
import ./vocabulary { Vocabulary }
import ./workshop { Workshop }

// A game has three letters, one of them rare, so that its words often fit each other.
type Alphabet = Int where 0 <= it < 26
type Letter = Int where 0 <= it < 7
type Size1To4 = Int where 1 <= it <= 4
type Shape = plain | capital | shouted | apostrophe
data Draft { letters: [Letter; 4], size: Size1To4, shape: Shape }

fn Draft.spelling(self, alphabet: Alphabet) -> Text {
  word = @letters[..@size]
    .map(letter => u8('a' + (alphabet + if letter == 6 { 2 } else { letter % 2 }) % 26))
    .utf8_lossy()
  match @shape {
    :capital => word[..1].upper_ascii() + word[1..]
    :shouted => word.upper_ascii()
    :apostrophe if word.size > 1 => "{word[..1]}'{word[1..]}"
    else => word
  }
}

type Number = Int where -1 <= it <= 6

// An echo is some of the letters that are wanted, so it always fits.
type Play =
  | word(Draft, Side?)
  | phrase(Draft, Draft, Side?)
  | echo(Size1To4)
  | number(Number)
  | first
  | look
  | hint
  | help
  | mistake(Size1To4)
  | finish
  | undo
  | new

// A word to teach or to ban. Any but a fresh one is shouted, so it's seldom as he spells it.
type Target = fresh(Draft) | own(u8) | taught(u8) | banned(u8) | proposed

type ListPlay = teach(Target, Target?) | ban(Target, Target?) | no_names | undo

// What the player has seen. A blank plate has no board, and `view` is the reply to an empty line.
data Turn { board: Board?, view: List<Text>, taught: List<Text> = [], banned: List<Text> = [] }

// `own` has his words as they were listed, so it may have one twice.
type Game { bench: Workshop, own: List<Text>, turns: List<Turn> }

// The words are of several classes, so that inscriptions get every kind of punctuation.
fn Game.new(words: [Text], seed: Int) -> Game {
  classes = ["name person", "plural", "plain_transitive", "copula", "article"]
  listing = List.filled_by(words.size, at => "{classes[at % classes.size]}: {words[at]}")
  var bench = Workshop(Vocabulary.parse(listing.join("\n")), seed)
  blank = Turn { board: none, view: bench.reply("") }
  Game { bench, own: words, turns: [blank] }
}

fn Game.now(self) -> Turn { @turns[@turns.size - 1] }

// The words that he has now, in lower case.
fn Game.known(self) -> List<Text> {
  turn = @now()
  (@own + turn.taught)
    .map(word => word.lower_ascii())
    .filter(word => not is_among(word, turn.banned))
}

fn is_among(word: Str, words: [Text]) -> Bool {
  words.any(other => other.equals_no_case_ascii(word))
}

fn Game.play(edit self, play: Play, alphabet: Alphabet) {
  match play {
    :word(draft, side) => @offer([draft.spelling(alphabet)], side)
    :phrase(one, two, side) => @offer([one.spelling(alphabet), two.spelling(alphabet)], side)
    :echo(size) => if @now().board is some(board) and board.long_side() is some(side) {
      wanted = backward(board.unmatched())
      @offer([if side == :left { wanted.first_bytes(size) } else { wanted.last_bytes(size) }], none)
    }
    :number(number) => @pick(number)
    :first => @pick(1)
    :look => expect @bench.reply(" ") == @now().view
    :hint => @hint()
    :help => expect @bench.reply("/help").size > 1
    :mistake(kind) => expect @bench.reply(["r2d2", "/left é", "?!", "/undo 2"][kind - 1]).size == 1
    :finish => @finish()
    :undo => @undo()
    :new => {
      expect @bench.reply("/new") == @turns[0].view
      if @now().board is not none {
        @turns.push(Turn { ..@now(), board: none, view: @turns[0].view })
      }
    }
  }

  // Only the turns that the model has recorded have changed anything.
  @check_unchanged()
}

fn Game.check_unchanged(edit self) {
  expect @bench.reply("") == @now().view
  expect @bench.reply("/words")
    == [list_line("Taught", @now().taught), list_line("Banned", @now().banned)]
}

fn list_line(heading: Str, words: [Text]) -> Text {
  "{heading} ({words.size}): {words.sorted_by(word => word.lower_ascii()).join(", ")}".trim_end()
}

fn Game.spelling(self, target: Target, alphabet: Alphabet) -> Text {
  turn = @now()
  word = match target {
    :fresh(draft) => return draft.spelling(alphabet)
    :own(at) => @own[Int(at) % @own.size]
    :taught(at) if turn.taught.size > 0 => turn.taught[Int(at) % turn.taught.size]
    :banned(at) if turn.banned.size > 0 => turn.banned[Int(at) % turn.banned.size]
    else => numbered(turn.view).first().map(listed_word) else @own[0]
  }

  word.upper_ascii()
}

fn Game.play_lists(edit self, play: ListPlay, alphabet: Alphabet) {
  match play {
    :teach(one, two) | :ban(one, two) => {
      words = [some(one), two].filter_map(target => target.map(it => @spelling(it, alphabet)))
      teaches = play is :teach(_, _)
      @change("{if teaches { "/teach" } else { "/ban" }} {words.join(", ")}", words, teaches)
    }
    // Only the first word is listed as a name.
    :no_names =>
      @change("/nonames", copy @own[..if is_among(@own[0], @own[1..]) { 0 } else { 1 }], false)
    :undo => @undo()
  }

  @check_unchanged()
}

fn Game.change(edit self, line: Str, words: [Text], teaches: Bool) {
  var turn = @now(), changed = Set<Text>()
  for word in words {
    before = turn
    his = @own.first_where(other => other.equals_no_case_ascii(word))
    if teaches {
      turn.banned.retain(other => not other.equals_no_case_ascii(word))
      if his is none and not is_among(word, turn.taught) { turn.taught.push(word) }
    } else {
      turn.taught.retain(other => not other.equals_no_case_ascii(word))
      if his is some(spelling) { turn.banned.push_unique(spelling) }
    }

    if turn != before { changed.add(word.lower_ascii()) }
  }

  reply = @bench.reply(line)
  if changed.is_empty() {
    expect reply == ["That changes nothing."]
    return
  }

  turn.view = @bench.reply("")
  count = if changed.size == 1 { "1 word" } else { "{changed.size} words" }
  expect reply == ["He {if teaches { "learns" } else { "gives up" }} {count}."] + turn.view
  @turns.push(turn)
  if turn.board is some(board) {
    check_view(turn.view, board)
    check_proposals(turn.view, board, @known(), turn.taught)
  } else {
    expect turn.view == @turns[0].view
  }
}

fn Game.offer(edit self, spellings: [Text], asked: Side?) {
  command = asked.map(side => "/{side.name} ") else ""
  reply = @bench.reply(command + spellings.join(", "))
  words = spellings.map(word => word.lower_ascii())
  before = @now().board else {
    placed = without_answer(reply)
    expect placed.words == words and placed.mirrors()
    letters = only_letters(words.join(""))
    expect (placed.long_side() is none) == (backward(letters) == letters)
    return @take_turn(reply, placed, placed.long_side() else :left)
  }

  sides = Side.all.filter(side => {
    (if asked is none { side != before.long_side() } else { side == asked })
      and before.with_words(side, words).mirrors()
  })

  if sides.is_empty() {
    expect reply == ["That does not mirror the hanging letters, so it is not cut."] + @now().view
    return
  }

  placed = without_answer(reply)
  side = sides.first_where(side => before.with_words(side, words) == placed)
    else panic("the words aren't where they belong")
  @take_turn(reply, placed, side)
}

fn Game.pick(edit self, number: Int) {
  reply = @bench.reply("{number}")
  line = @now().view.first_where(line => line.starts_with("  {number}. ")) else {
    expect reply == ["He has made no proposal with that number."]
    return
  }

  before = @now().board else panic("a blank plate has a proposal")
  side = before.long_side() else panic("a closed plate has a proposal")
  placed = before.then(listed_word(line))
  expect without_answer(reply) == placed
  @take_turn(reply, placed, side.other())
}

// Checks his answer to the player's words, which made `placed`.
fn Game.take_turn(edit self, reply: [Text], placed: Board, players_side: Side) {
  var board = placed
  if placed.long_side() is none {
    expect reply[0] == "Your word closes it."
  } else if placed.long_side() != players_side {
    expect reply[0] == "Letters still hang at his end, so he waits for you."
  } else if not placed.closes_within(@known(), 8) {
    expect reply[0].starts_with("He sees no ending from here")
  } else {
    (side, words) = announced(reply[0]) else panic("he doesn't answer")
    expect side != players_side
    for spelling in if side == :left { words.reversed() } else { words } {
      word = spelling.lower_ascii()
      expect board.long_side() == players_side and @known().has(word)
      board = board.then(word)
      expect board.is_safe(@known())
    }

    expect board.long_side() != players_side
  }

  @record(reply, board)
}

// Each proposal that has an ending is listed with it, under the same number.
fn Game.hint(edit self) {
  reply = @bench.reply("/hint")
  promised = with_endings(@now().view)
  if promised.is_empty() {
    expect reply == ["He has no ending in mind."]
    return
  }

  board = @now().board else panic("a blank plate has a proposal")
  expect reply[0] == "He has these endings in mind:" and reply.size == promised.size + 1
  for at, line in reply[1..] {
    expect line[..5] == promised[at][..5] and listed_word(line) == listed_word(promised[at])
    ending = Board.printed(description(line))
    with_word = board.then(listed_word(line))
    check_ending(ending, with_word, @known())
    expect ending.words.size == with_word.words.size + words_to_go(promised[at])
  }
}

fn Game.finish(edit self) {
  hint = @bench.reply("/hint")
  reply = @bench.reply("/finish")
  before = @now().board
  if before?.long_side() is none {
    expect reply == ["No letters are hanging."]
  } else if before is some(board) and not with_endings(@now().view).is_empty() {
    ending = printed_board(reply)
    check_ending(ending, board, @known())
    expect inscription(reply).trim() == description(hint[1])
    @record(reply, ending)
  } else {
    expect reply == ["He sees no ending from here. Go on by yourself, or /undo."]
  }
}

fn Game.undo(edit self) {
  reply = @bench.reply("/undo")
  if @turns.size == 1 {
    expect reply == ["There is nothing to take back."]
  } else {
    _ = @turns.pop()
    expect reply == ["He burnishes the last turn away."] + @now().view
  }
}

fn Game.record(edit self, reply: [Text], board: Board) {
  view = @bench.reply("")
  expect reply[1..].first_items(view.size) == view
  check_view(view, board)
  check_proposals(view, board, @known(), @now().taught)
  @turns.push(Turn { ..@now(), board, view })
}

fn check_view(view: [Text], board: Board) {
  expect printed_board(view) == board and board.mirrors()
  line = inscription(view)
  side = board.long_side() else {
    expect backward(only_letters(line)) == only_letters(line)
    expect view.last() == "The inscription is closed."
    rim = view.filter(row => is_rim_row(row) or row.is_empty())
    if only_letters(line).size > 96 {
      expect rim.all(row => row.is_empty())
    } else {
      expect around_rim(rim) == only_letters(line)
    }

    return
  }

  hanging = board.unmatched()
  (before, some(rest)) = line.cut('[') else panic("nothing is in brackets")
  (inside, some(after)) = rest.cut(']') else panic("the brackets aren't closed")
  expect only_letters(inside).upper_ascii() == hanging
  expect only_letters(if side == :left { before } else { after }) == ""
  wanted = if side == :left { "{backward(hanging)}-" } else { "-{backward(hanging)}" }
  expect view.has(
    "Hanging on the {side.name}: {hanging}. The {side.other().name} end wants {wanted}"
  )
}

// He proposes up to five words, and says what each leaves. First come the taught ones with an
// ending in sight, then those with one further off, and then his own. His own that are further off
// count only if no word has an ending in sight.
fn check_proposals(view: [Text], board: Board, known: [Text], taught: [Text]) {
  lines = numbered(view)
  if board.long_side() is none {
    expect lines.is_empty()
    return
  }

  ending = known.filter(word => board.then(word).closes_within(known, 7))
  far = known.filter(word => board.then(word).can_close(known))
  allowed = Set.of(ending + far.filter(word => ending.is_empty() or is_among(word, taught)))
  proposed = Set.of(lines.map(listed_word))
  expect allowed.has_all(proposed) and lines.size == proposed.size == min(allowed.size, 5)
  check_order(lines.map(listed_word), allowed.keys(), board, word => {
    if not is_among(word, taught) { 2 } else if ending.has(word) { 0 } else { 1 }
  })

  expect view.has(if lines.is_empty() { "He has no word for it." } else { "He proposes:" })
  for at, line in lines {
    expect line.starts_with("  {at + 1}. ")
    next = board.then(listed_word(line))
    side = next.long_side() else {
      expect description(line) == "closes the inscription"
      continue
    }

    count = words_to_go(line)
    outlook = if not ending.has(listed_word(line)) {
      "with no ending in sight"
    } else {
      expect next.closes_within(known, count)
      "{count} {if count == 1 { "word" } else { "words" }} from an ending"
    }

    expect description(line) == "leaves {next.unmatched()} on the {side.name}, {outlook}"
  }
}

// The places go to the allowed words of the lowest ranks, in order, except that the fifth goes to a
// word that closes if none of the first four does.
fn check_order(proposed: [Text], allowed: [Text], board: Board, rank: fn(Text) -> Int) {
  var ranks = allowed.map(rank).sorted()
  ranks.truncate(5)
  closers = allowed.filter(word => board.then(word).long_side() is none)
  if closers.map(rank).min() is some(least)
      and not proposed.first_items(4).any(word => closers.has(word)) {
    expect closers.has(proposed[4])
    ranks[4] = least
  }

  expect proposed.map(rank) == ranks
}

// An ending reads the same backward, and is the board with words of his around it.
fn check_ending(ending: Board, board: Board, known: [Text]) {
  letters = only_letters(ending.words.join(""))
  expect backward(letters) == letters
  added = ending.words.size - board.words.size
  on_left = List.filled_by(added + 1, count => count).first_where(count => {
    board
        .with_words(:left, ending.words[..count])
        .with_words(:right, ending.words[count + board.words.size..])
      == ending
  }) else panic("the ending doesn't contain the plate")

  his = ending.words[..on_left] + ending.words[on_left + board.words.size..]
  expect his.all(word => known.has(word))
}

fn inscription(lines: [Text]) -> Text {
  [line] =
    lines.filter(line => is_inscription(line)) else panic("there isn't exactly one inscription")
  line
}

fn printed_board(lines: [Text]) -> Board { Board.printed(inscription(lines)) }

// The board that a reply shows, less the words that he says he has cut.
fn without_answer(reply: [Text]) -> Board {
  (side, words) = announced(reply[0]) else return printed_board(reply)
  printed_board(reply).without_words(side, words.size)
}

fn numbered(lines: [Text]) -> List<Text> { lines.filter(line => is_numbered(line)) }

fn with_endings(view: [Text]) -> List<Text> {
  numbered(view).filter(line => not line.ends_with("no ending in sight"))
}

// How many more words a proposal's line says that its ending takes.
fn words_to_go(line: Str) -> Int {
  description(line).words().filter_map(word => word.to_int()).sum()
}

fn listed_word(line: Str) -> Text { numbered_word(line).lower_ascii() }

test "every reply in a game agrees with the model" (
  alphabet: Alphabet,
  listed: [Draft; 5],
  seed: u8,
  opening: Draft,
  plays: [Play; 14],
) {
  var game = Game(listed.map(draft => draft.spelling(alphabet)), seed)
  game.play(:word(opening, none), alphabet)
  for play in plays { game.play(play, alphabet) }

  // Taking back every turn shows that no hidden one was recorded.
  for _ in 0..game.turns.size { game.undo() }
}

test "every reply agrees with the model while words are taught and banned" (
  alphabet: Alphabet,
  listed: [Draft; 4],
  seed: u8,
  opening: Draft,
  plays: [(ListPlay, Play); 8],
) {
  var game = Game(listed.map(draft => draft.spelling(alphabet)), seed)
  game.play(:word(opening, none), alphabet)
  for (list_play, play) in plays {
    game.play_lists(list_play, alphabet)
    game.play(play, alphabet)
  }

  for _ in 0..game.turns.size { game.play(:undo, alphabet) }
}

// A word such as "baaac" leaves letters that he can only absorb one at a time. With more than six
// A's, its ending is out of sight.
type RunLength = Int where 4 <= it <= 12

test "every reply agrees with the model when taught words are near an ending or far from one" (
  runs: [RunLength; 7],
  count: Number,
  seed: u8,
  plays: [Play; 4],
) {
  var game = Game(["a", "b", "c", "ac"], seed)
  game.change("/ban c ac", ["c", "ac"], false)
  game.offer(["a"], none)
  game.offer(["c"], :right)
  words = runs.first_items(count + 1).map(size => "b{"a".repeat(size)}c")
  for batch in [words + ["ac"], ["c"]] {
    game.change("/teach {batch.join(" ")}", batch, true)
    game.hint()
    turns = game.turns.size
    game.finish()
    if game.turns.size > turns { game.undo() }
  }

  for play in plays { game.play(play, 0) }
}
