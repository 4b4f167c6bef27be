test "operation cards, punched by hand" {
  expect punch_operations([:work(:add)]) == ['+', 0, 0, 0, 0, 0, 0, 0, 0]
  expect punch_operations([:work(:divide(18))]) == ['/', 0, 0, 0, 0, 0, 0, 0, 18]
  expect punch_operations([:set(-2)]) == ['=', 255, 255, 255, 255, 255, 255, 255, 254]
  expect punch_operations([:wind(:zero, Winding { operations: -3, variables: 258 })])
    == ['0', 255, 255, 255, 253, 0, 0, 1, 2]
}

test "each operation has the code that REFERENCE.md gives" {
  still = Winding { operations: 0, variables: 0 }
  chain: List<Operation> = [
    :work(:add),
    :work(:subtract),
    :work(:multiply(0)),
    :work(:divide(0)),
    :work(:remainder),
    :set(0),
    :print(0),
    :wind(:always, still),
    :wind(:zero, still),
    :wind(:nonzero, still),
    :wind(:negative, still),
    :bell,
    :halt,
  ]
  expect punch_operations(chain).filter(byte => byte != 0) == "+-*/%=.@0#<!;".bytes
}

test "variable cards, punched by hand" {
  expect punch_variables([Variable { role: :first, column: 7 }]) == ['a', 0, 7]
  expect punch_variables([Variable { role: :test, column: 999, keeps: true }]) == ['T', 3, 231]
  expect Role.all.map(role => role.code) == "abrnpt".bytes
}

test "a punched deck reads back the same" (deck: Deck) {
  expect read_operations(punch_operations(deck.operations)) == deck.operations
  expect read_variables(punch_variables(deck.variables)) == deck.variables
}

test "a changed byte is refused, or else the card is read as it's now punched" (
  operation: Operation,
  at: u8,
  byte: u8,
) {
  var bytes = punch_operations([:bell, operation])
  bytes[9 + at % 9] = byte
  chain = read_operations(bytes) catch damage {
    expect damage.card_number == 2
    return
  }

  expect punch_operations(chain) == bytes
}

test "just ten codes make a variable card" {
  var accepted = List<u8>()
  for code in 0..256 {
    chain = read_variables([u8(code), 0, 0]) catch _ { continue }
    accepted.push(punch_variables(chain)[0])
  }

  expect accepted == "ABPTabnprt".bytes
}

test "damage is named" {
  expect read_variables(['a', 0, 0, 'b', 0]) fails Damage { card_number: 2, flaw: :cut_short }
  expect read_variables(['a', 3, 232]) fails Damage { card_number: 1, flaw: :bad_column }
  expect read_variables(['R', 0, 0]) fails Damage { card_number: 1, flaw: :unknown_code }
  expect read_operations(['+']) fails Damage { flaw: :cut_short, .. }
  expect read_operations(['a', 0, 0, 0, 0, 0, 0, 0, 0]) fails Damage { flaw: :unknown_code, .. }
  expect read_operations(['+', 0, 0, 0, 0, 0, 0, 0, 1]) fails Damage { flaw: :bad_operand, .. }
  expect read_operations(['*', 0, 0, 0, 0, 0, 0, 0, 19]) fails Damage { flaw: :bad_operand, .. }
  expect read_operations(['=', 128, 0, 0, 0, 0, 0, 0, 0]) fails Damage { flaw: :bad_operand, .. }
}
