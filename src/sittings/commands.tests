// How commands are told from offers, /help and /quit.
import server/scenarios
import /src/main { play }

test "nothing is read after /quit" with scenarios {
  expect play("/quit\nlevel\n").ends_with("The plate spins down.\n\n")
}
