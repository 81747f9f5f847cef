// Runs the real main on a simulated machine, for the tests in sittings/, which has a file for each
// subject.
import server/scenarios { run_command }

// Runs a scene on a machine whose disk starts with these files, each a name and what it holds.
pub fn on_machine(files: [(Str, [u8])], scene: fn()) {
  scenarios.run(main, autostart: false, files: files, scene)
}

// What one run in a scene prints. It has to succeed, with just this warning.
pub fn run(options: Str, input: Str, warning: Str = "") -> Text {
  result = run_command(options, input: input)
  expect (result.exit_code, result.stderr) == (0, warning)
  result.stdout
}

// What the program prints for these lines, on a machine of its own. `words` is a file for --words.
pub fn play(input: Str, seed: Int = 1, words: (Str, Str)? = none, warning: Str = "") -> Text {
  var options = "--seed {seed}", files = List<(Str, [u8])>(), output = ""
  if words is some((name, text)) {
    options += " --words {name}"
    files.push((name, text.bytes))
  }

  on_machine(files, () => { output = run(options, input, warning) })
  output
}

pub const greeting = """
  THE TWO-WAY INSCRIPTION

  A blank plate spins on the engraver's bench. Whatever is cut on its rim must
  read the same in both directions. Offer a word, and he will answer at the
  opposite end. He is fond of words such as star, devil, banana and wolf. /help
  lists the commands.
  """

// The whole output of a sitting with these replies.
pub fn sitting(replies: Str) -> Text { "{greeting}\n\n{replies}\n\n" }
