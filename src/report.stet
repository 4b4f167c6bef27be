// The words for what the engine did: its answers, the time that it took and why it stopped.
import ./calendar { Instant }
import ./cards { Deck }
import ./diary { TimeWorked }
import ./engine { Chain, Engine, Fault }
import ./mill { Number, Places }
import ./notation
import ./rota { Pace }

// The minutes of a long run fit an Int, but its seconds may not.
data Elapsed { days: Int, hours: Int, minutes: Int, seconds: Int }

// Drops any part of a second.
fn elapsed(turns: Int, pace: Pace) -> Elapsed {
  Elapsed(turns / pace, Int(i128(turns % pace) * 60 / pace))
}

fn Elapsed.new(minutes: Int, seconds: Int) -> Elapsed {
  Elapsed { days: minutes / (24 * 60), hours: minutes / 60 % 24, minutes: minutes % 60, seconds }
}

// The time since the cranking began, as in "2d 07:05:30".
pub fn clock(turns: Int, pace: Pace) -> Text {
  time = elapsed(turns, pace)
  "{time.days}d {time.hours.zero_pad(2)}:{time.minutes.zero_pad(2)}:{time.seconds.zero_pad(2)}"
}

// As in "150 turns: 5 minutes at 30 turns a minute".
pub fn cranking(turns: Int, pace: Pace) -> Text {
  length = length_text(elapsed(turns, pace))
  "{counted(turns, "turn")}: {length} at {counted(pace, "turn")} a minute"
}

// As in "150 turns: 5 minutes of cranking in 1 shift, ending Thu 1851-05-01 08:05:00".
pub fn cranking_in_shifts(turns: Int, worked: TimeWorked, ending: Instant) -> Text {
  length = length_text(Elapsed(worked.minutes, worked.seconds))
  shifts = counted(worked.shifts, "shift")
  "{counted(turns, "turn")}: {length} of cranking in {shifts}, ending {ending}"
}

fn length_text(time: Elapsed) -> Text {
  units = [
    (time.days, "day"),
    (time.hours, "hour"),
    (time.minutes, "minute"),
    (time.seconds, "second"),
  ]
  parts = units.filter(((count, _)) => count > 0).map(((count, unit)) => counted(count, unit))
  if parts.is_empty() { "0 seconds" } else { parts.join(" ") }
}

fn counted(count: Int, noun: Str) -> Text {
  "{count.with_commas()} {noun}{if count == 1 { "" } else { "s" }}"
}

pub fn decimal(number: Number, places: Places) -> Text {
  if places == 0 { return "{number}" }
  unit = mill.powers_of_ten[places]
  sign = if number < 0 { "-" } else { "" }
  "{sign}{number.abs() / unit}.{(number.abs() % unit).zero_pad(places)}"
}

// Explains the fault that has just stopped the engine.
pub fn fault_text(fault: Fault, stopped: Engine, deck: Deck) -> Text {
  operation = operation_card(deck, stopped.operation_at)
  match fault {
    :out_of_step(role, at) => {
      "out of step: {operation} needs a \"{role}\" card, but met {variable_card(deck, at)}"
    }
    :variables_left_over =>
      "out of step: {operation} came before {variable_card(deck, stopped.variable_at)}"
    :jam(:overflow, first, second) => {
      "overflow: {operation} of {first} and {second} needs more than {mill.wheels} wheels"
    }
    :jam(:division_by_zero, first, _) => "division by zero: {operation} of {first} and 0"
    :wound_off(chain) => "{operation} would wind the {chain_word(chain)} chain past one of its ends"
  }
}

// Cards are numbered from 1. The place after a chain's last card has a number too.
fn operation_card(deck: Deck, at: Size) -> Text {
  card = deck.operations.get(at).map(operation => notation.operation_text(operation))
  "operation card {at + 1} ({card else "end of chain"})"
}

fn variable_card(deck: Deck, at: Size) -> Text {
  card = deck.variables.get(at).map(variable => notation.variable_text(variable))
  "variable card {at + 1} ({card else "end of chain"})"
}

pub table chain_word(chain: Chain) -> Str {
  :operations => "operation"
  :variables  => "variable"
}
