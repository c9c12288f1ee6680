import random
import ./samples

const sixteen_dots = "A B C D E F G H I J K L M N O P"

fn rewritten(text: Str) -> Text {
  (names, start) = read_start(text)
  names.network_text(start)
}

test "chains, lone dots and commas" {
  expect rewritten("A-B-C-A") == "A-B A-C B-C"
  expect rewritten(" q1-q2,\tZoë , q2-the_lab") == "q1-q2 q2-the_lab Zoë"
  expect rewritten("a-A") == "A-a"
}

test "names are sorted, with numbers in order" {
  expect rewritten("C-B-A") == "A-B B-C"
  expect rewritten("q10 q2 Bob q1 Alice") == "Alice Bob q1 q2 q10"
  expect rewritten("10 9") == "9 10"
}

test "writing a link twice doesn't toggle it" { expect rewritten("A-B B-A A-B-A A") == "A-B" }

test "mistakes are refused" {
  expect read_start(" , ") fails :no_dots
  expect read_start("A-B-B") fails :self_link("B")
  expect read_start("{sixteen_dots} A-Q") fails :too_many_dots("Q")

  word = each("A-", "-A", "A--B", "A–B", "A;B", "A\u{1b}")
  expect read_start("X {word}") fails :bad_word(_)
}

test "a later network can only use the start's dots" {
  (names, _) = read_start("A-B")
  expect names.read("A-C") fails :unknown_dot("C")
}

test "what's written reads back the same" (seed: u32, dots: Dots) {
  var rng = random.new(seed)
  (names, _) = read_start(sixteen_dots)
  network = samples.random_network(edit rng, dots)
  text = names.network_text(network)
  if dots == 0 { expect text == "" } else { expect names.read(text) == network }
}
