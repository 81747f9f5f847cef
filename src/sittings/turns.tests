// Offers, his answers, undoing and closing.
import server/scenarios
import /src/main { play }

test "a palindrome closes at once, and is explained" with scenarios {
  output = play("never odd or even\n")
  expect output.contains("The inscription is closed.") and output.contains("D meets D")
}

test "a seed repeats a game, and another seed changes it" with scenarios {
  game = "banana\n/finish\n"
  expect play(game, seed: 1) == play(game, seed: 1)
  expect play(game, seed: 1) != play(game, seed: 2)
}
