import ./script

pub fn listed(deck: Deck) -> Text {
  var text = ""
  each_line(deck, line => text.add("{line}\n"))
  text
}

test "a listing punches the same deck" (deck: Deck) { expect script.parse(listed(deck)) == deck }

test "a listing numbers the cards of both chains" {
  deck = script.parse("a: add | V1 keep, V2, V3\nbell\nwind-if-zero a | V3\n| print V9")
  expect listed(deck) == """
    add                      | first V1 keep, second V2, result V3           # 1 | 1-3
    bell                                                                     # 2
    wind-if-zero -3 -4       | test V3                                       # 3 | 4
                             | print V9                                      # | 5

    """
}
