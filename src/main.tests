// These tests run the real main on a simulated machine.
import server/scenarios { run_command }

// What the program prints for these lines.
fn play(input: Str, seed: Int = 1) -> Text {
  var output = ""
  scenarios.run(main, autostart: false, () => {
    result = run_command("--seed {seed}", input: input)
    expect (result.exit_code, result.stderr) == (0, "")
    output = result.stdout
  })

  output
}

test "a palindrome closes at once, and is explained" with scenarios {
  output = play("never odd or even\n")
  expect output.contains("The inscription is closed.") and output.contains("D meets D")
}

test "nothing is read after /quit" with scenarios {
  expect play("/quit\nlevel\n").ends_with("The plate spins down.\n\n")
}

test "a seed repeats a game, and another seed changes it" with scenarios {
  game = "banana\n/finish\n"
  expect play(game, seed: 1) == play(game, seed: 1)
  expect play(game, seed: 1) != play(game, seed: 2)
}
