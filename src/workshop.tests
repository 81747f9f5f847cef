import system { FakeDisk }

fn Workshop.say(edit self, line: Str) -> Text { @reply(line).join("\n") }

test "the hanging letters follow each word and each undo" {
  var bench = Workshop(Vocabulary.parse(""))
  expect bench.say("xqz").contains("Hanging on the right: QZ. The left end wants -ZQ")
  expect bench.say("/right jq").contains("Hanging on the right: QZJQ.")
  expect bench.say("zq").contains("Hanging on the right: JQ.")
  expect bench.say("/undo").contains("Hanging on the right: QZJQ.")
  expect bench.say("qj zq").contains("The inscription is closed.")
}

test "a refused word changes nothing" {
  var bench = Workshop(Vocabulary.parse(""))
  _ = bench.say("xqz")
  before = bench.history
  expect bench.say("star").starts_with("That does not mirror")
  expect bench.say("zq 2").starts_with("He has punches only")
  expect bench.history == before
}

test "a new plate can be taken back, and a blank one can't" {
  var bench = Workshop(Vocabulary.parse(""))
  expect bench.say("/undo") == "There is nothing to take back."
  _ = bench.say("xqz")
  expect bench.say("/new").starts_with("The plate is blank.")
  expect bench.say("/undo").contains("Hanging on the right: QZ.")
}

fn panama_bench() -> Workshop {
  Workshop(Vocabulary.parse("article: a\nnoun: man plan canal\nname: Panama"))
}

test "he answers at the opposite end, and one undo takes back both words" {
  var bench = panama_bench()
  opening = bench.say("canal")
  expect opening == """
    He answers on the left: "plan a".

        [P]lan. A (c)anal ...

    Hanging on the left: P. The right end wants P-
    He proposes:
      1. Panama     leaves ANAMA on the right, 3 words from an ending
    """
  expect bench.say("/hint").contains("A man, a plan, a canal, Panama.")
  expect bench.say("2") == "He has made no proposal with that number."
  expect bench.say("1").starts_with("He answers on the left: \"a man a\".")
  expect opening.ends_with(bench.say("/undo").cut('\n').1 else panic("one line"))
  expect bench.say("/finish").contains("A man, a plan, a canal, Panama.")
  expect bench.say("/finish") == "No letters are hanging."
}

test "he waits if the letters still hang at his end, and says so if he's stuck" {
  var bench = panama_bench()
  _ = bench.say("canal")
  expect bench.say("pzq").starts_with("He sees no ending from here")
  expect bench.say("/finish").starts_with("He sees no ending from here")
  expect bench.say("/hint") == "He has no ending in mind."
  expect bench.say("z").starts_with("Letters still hang at his end")
}

test "a closed inscription can be opened again at either end" {
  var bench = panama_bench()
  _ = bench.say("level")
  expect bench.say("/left nam").starts_with("He answers on the right: \"man\".")
  expect bench.say("/right nalp").starts_with("He answers on the left: \"plan\".")
}

expect panama_bench().reply("/help").any(line => line.starts_with("Taught words come first"))
expect panama_bench().reply("/help").any(line => line.starts_with("/keep replaces a file only if"))
expect panama_bench().reply("/help").any(line => line.ends_with("are a comment."))

test "these commands' names get a reminder when they're offered as words" {
  name = each("hint", "finish", "undo", "new", "help", "quit")
  expect panama_bench().reply(name).last()
    == "(That was taken as a word. For the command, type /{name}.)"
}

test "the other commands' names are ordinary offers" {
  name = each("left", "right", "words", "teach", "ban", "nonames", "keep")
  expect panama_bench().reply(name).last() == "He has no word for it."
}

// "A" would leave ILOR, of which he could absorb only the I.
test "he doesn't propose a word that he would have no word to follow" {
  var bench = Workshop(vocabulary.standard())
  expect bench.say("sailor").ends_with("The left end wants -ROLIA\nHe has no word for it.")
}

// The ending takes ten words, and there's none with the middle on the first D.
test "he doesn't put the middle at a dead end when an ending is only far off" {
  var bench = Workshop(vocabulary.standard())
  var reply = bench.say("drawer devil star wolf pots evil rats live on time")
  for _ in 0..20 {
    if reply.contains("He proposes:") { reply = bench.say("1") }
  }

  expect reply.contains("The inscription is closed.")
}

test "a change to the lists is one turn, which cuts nothing" {
  var bench = panama_bench()
  _ = bench.say("canal")
  view = bench.say("")
  expect bench.say("/ban MAN men") == """
    He gives up 1 word.

        [P]lan. A (c)anal ...

    Hanging on the left: P. The right end wants P-
    He has no word for it.
    """
  expect bench.say("/teach a") == "That changes nothing."
  expect bench.say("/undo") == "He burnishes the last turn away.\n{view}"
  expect bench.say("/words") == "Taught (0):\nBanned (0):"
}

test "a new plate keeps the lists, and the player may cut a banned word" {
  var bench = panama_bench()
  _ = bench.say("canal")
  expect bench.say("/teach zebu, Crete").starts_with("He learns 2 words.\n")
  expect bench.say("/ban panama").starts_with("He gives up 1 word.\n")
  expect bench.say("panama").starts_with("He answers on the left: \"a man a\".")
  _ = bench.say("/new")
  expect bench.say("/words") == "Taught (2): Crete, zebu\nBanned (1): Panama"
}

test "far-off taught words can fill his proposals, and then he has no ending in mind" {
  var bench = Workshop(Vocabulary.parse("cry: a b ac"))
  for line in ["a", "/ban ac", "/right c", "/teach ac"] { _ = bench.say(line) }
  for size in 7..11 { _ = bench.say("/teach b{"a".repeat(size)}c") }
  expect bench.say("/hint") == "He has these endings in mind:\n  5. ac         Ac, a, c, a."
  expect not bench.say("/teach baaaaaaaaaaac").contains("from an ending")
  expect bench.say("/hint") == "He has no ending in mind."
  expect bench.say("/finish").starts_with("He sees no ending from here.")
}

test "whichever write fails, /keep leaves the old file or the whole new one"
    with Fs, Disk, FileInfo, FileControl = FakeDisk.new() {
  var bench = panama_bench()
  _ = bench.say("/teach zebu")
  expect bench.say("/keep kept") == "The lists are kept."
  _ = bench.say("/ban PANAMA")
  match each("disk", "power") {
    "disk" => Fs.failing_changes = [each(0..16)]
    else => Disk.power_loss_after = each(0..16)
  }

  reply = bench.say("/keep kept")
  Disk.restart(each(0..4))
  if Fs.files["kept"] != "/teach zebu\n/ban Panama\n".bytes {
    expect Fs.files["kept"] == "/teach zebu\n".bytes and reply == "He can't write that file."
  }
}

test "/keep leaves a folder, a device and a file that he can't read"
    with Fs, Disk, FileInfo, FileControl = FakeDisk.new() {
  Fs.files["folder/file"] = []
  Fs.files["private"] = copy "My diary".bytes
  Fs.denied = ["private"]
  before = copy Fs.files
  var bench = panama_bench()
  _ = bench.say("/teach zebu")
  expect bench.say("/keep {each("folder", "/dev/null", "private")}") == "He can't write that file."
  expect Fs.files == before
}

test "a text that he failed to write isn't one that he may replace"
    with Fs, Disk, FileInfo, FileControl = FakeDisk.new() {
  Fs.files["mine"] = copy "/teach zebu\n".bytes
  var bench = panama_bench()
  _ = bench.say("/teach zebu")
  expect bench.say("/keep nowhere/kept") == "He can't write that file."
  expect bench.say("/keep mine") == "That file holds something else. Choose another name."
}
