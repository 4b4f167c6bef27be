// What a rota means, for proofs. This numbers its turns by counting a day at a time, and shows that
// the numbers go in order of time.
import ./calendar { minutes_in_day }
import ./rota { DateTime, Rota, Shift }
import ./timetable { Place }

pub spec fn room(shifts: [Shift]) -> Int {
  claim result >= 0

  shifts.sum(shift => shift.minutes * shift.pace)
}

// The shifts that begin on a day, and are worked.
pub spec fn shifts_on(rota: Rota, day: Int) -> [Shift] {
  if day < 0 or any closed in rota.closed { closed == day } { [] } else { rota.week[day % 7] }
}

pub spec fn room_before(rota: Rota, day: Int) -> Int {
  claim result >= 0

  if day <= 0 { 0 } else { room_before(rota, day - 1) + room(shifts_on(rota, day - 1)) }
}

// The whole of this turn falls in a shift that's worked.
pub spec fn is_worked(rota: Rota, place: Place) -> Bool {
  shifts_on(rota, place.day).get(place.index) is some(shift)
    and 0 <= place.turns < shift.minutes * shift.pace
}

pub spec fn number_of(rota: Rota, place: Place) -> Int {
  require is_worked(rota, place)

  room_before(rota, place.day) + room(shifts_on(rota, place.day)[..place.index]) + place.turns
}

// The whole seconds from day 0 until a place's shift has had room for this many turns.
pub spec fn second_of(rota: Rota, place: Place, turns: Int) -> Int {
  require is_worked(rota, place)

  shift = shifts_on(rota, place.day)[place.index]
  (place.day * minutes_in_day + shift.begins) * 60 + turns * 60 / shift.pace
}

proof fn days_add_up(rota: Rota, early: Int, late: Int) {
  require 0 <= early < late
  claim room_before(rota, early) + room(shifts_on(rota, early)) <= room_before(rota, late)
  decreases late

  if early < late - 1 { days_add_up(rota, early, late - 1) }
}

proof fn shifts_add_up(shifts: [Shift], early: Int, late: Int) {
  require 0 <= early < late <= shifts.size
  claim room(shifts[..early]) + shifts[early].minutes * shifts[early].pace <= room(shifts[..late])
  decreases late

  if early < late - 1 { shifts_add_up(shifts, early, late - 1) }
}

proof fn shifts_are_in_order(rota: Rota, weekday: Int, early: Int, late: Int) {
  require 0 <= weekday < 7 and 0 <= early < late < rota.week[weekday].size
  claim rota.week[weekday][early].ends() <= rota.week[weekday][late].begins
  decreases late

  if early < late - 1 { shifts_are_in_order(rota, weekday, early, late - 1) }
}

spec fn comes_before(a: Place, b: Place) -> Bool {
  if a.day != b.day { return a.day < b.day }
  if a.index != b.index { a.index < b.index } else { a.turns < b.turns }
}

proof fn numbers_rise(rota: Rota, a: Place, b: Place) {
  require is_worked(rota, a) and is_worked(rota, b)
  claim if comes_before(a, b) { number_of(rota, a) < number_of(rota, b) }

  shifts = shifts_on(rota, a.day)
  if a.day < b.day {
    // `a` is within its own day's room, and all of that comes before `b`'s day.
    shifts_add_up(shifts, a.index, shifts.size)
    days_add_up(rota, a.day, b.day)
  } else if a.day == b.day and a.index < b.index {
    shifts_add_up(shifts, a.index, b.index)
  }
}

// A run takes every number in turn, so this says that it skips no working time.
pub proof fn no_two_turns_share_a_number(rota: Rota, a: Place, b: Place) {
  require is_worked(rota, a) and is_worked(rota, b) and number_of(rota, a) == number_of(rota, b)
  claim a == b

  numbers_rise(rota, a, b)
  numbers_rise(rota, b, a)
}

// No working time is used twice.
pub proof fn a_turn_ends_before_a_later_one_begins(rota: Rota, a: Place, b: Place) {
  require is_worked(rota, a) and is_worked(rota, b) and number_of(rota, a) < number_of(rota, b)
  claim second_of(rota, a, a.turns + 1) <= second_of(rota, b, b.turns)

  numbers_rise(rota, b, a)
  shifts = shifts_on(rota, a.day)
  prove (a.turns + 1) * 60 / shifts[a.index].pace <= shifts[a.index].minutes * 60
  if a.day == b.day and a.index < b.index { shifts_are_in_order(rota, a.day % 7, a.index, b.index) }
  if a.index < shifts.size - 1 {
    shifts_are_in_order(rota, a.day % 7, a.index, shifts.size - 1)
  }

  if b.index > 0 { shifts_are_in_order(rota, b.day % 7, 0, b.index) }
}

// The turns that are numbered below `count` have begun and ended by that time, and no other has
// begun.
pub spec fn counts_turns_before(rota: Rota, time: DateTime, count: Int) -> Bool {
  every place: Place { is_counted_right(rota, time, count, place) }
}

pub spec fn is_counted_right(rota: Rota, time: DateTime, count: Int, place: Place) -> Bool {
  if not is_worked(rota, place) { return true }
  if number_of(rota, place) < count {
    return second_of(rota, place, place.turns) < second_at(time)
      and second_of(rota, place, place.turns + 1) <= second_at(time)
  }

  second_at(time) <= second_of(rota, place, place.turns)
}

pub spec fn second_at(time: DateTime) -> Int { (time.day * minutes_in_day + time.minute) * 60 }

// The same for one day's shifts, some minutes after that day began.
pub spec fn have_made(shifts: [Shift], minutes: Int, count: Int) -> Bool {
  0 <= count <= room(shifts)
    and every at, shift in shifts { has_made(shift, minutes, count - room(shifts[..at])) }
}

// A count that's outside the shift stands for all of its turns, or none.
spec fn has_made(shift: Shift, minutes: Int, count: Int) -> Bool {
  if minutes <= shift.begins { return count <= 0 }
  if minutes >= shift.ends() { return count >= shift.minutes * shift.pace }
  count == (minutes - shift.begins) * shift.pace
}

pub proof fn only_the_last_is_under_way(rota: Rota, weekday: Int, minutes: Int, begun: Int) {
  require 0 <= weekday < 7

  spec shifts = rota.week[weekday]

  require 0 <= begun <= shifts.size
  require begun == 0 or shifts[begun - 1].begins < minutes
  require begun == shifts.size or minutes <= shifts[begun].begins

  spec count = if begun == 0 {
    0
  } else {
    last = shifts[begun - 1]
    room(shifts[..begun - 1]) + min(minutes - last.begins, last.minutes) * last.pace
  }

  claim have_made(shifts, minutes, count)
  claim if shifts.size > 0 and shifts[shifts.size - 1].ends() <= minutes { count == room(shifts) }

  if begun > 0 {
    prove room(shifts[..begun - 1]) <= count <= room(shifts[..begun])
  }

  prove every at in 0..begun - 1 { has_made(shifts[at], minutes, count - room(shifts[..at])) }

  prove every at in begun..shifts.size {
    minutes <= shifts[at].begins and count <= room(shifts[..at])
  }
}

proof fn no_turn_spans_two_minutes(shift: Shift, minutes: Int, count: Int, turns: Int) {
  require has_made(shift, minutes, count) and 0 <= turns < shift.minutes * shift.pace
  claim if turns < count {
    (turns + 1) * 60 / shift.pace <= (minutes - shift.begins) * 60
  }

  claim (turns < count) == (turns * 60 / shift.pace < (minutes - shift.begins) * 60)
}

pub proof fn two_days_settle_it(
  rota: Rota,
  time: DateTime,
  of_eve: Int,
  of_day: Int,
  place: Place,
) {
  spec eve = time.day - 1

  require have_made(shifts_on(rota, eve), minutes_in_day + time.minute, of_eve)
  require have_made(shifts_on(rota, time.day), time.minute, of_day)
  require if of_day > 0 { of_eve == room(shifts_on(rota, eve)) }

  claim is_counted_right(rota, time, room_before(rota, eve) + of_eve + of_day, place)

  if not is_worked(rota, place) { return }
  shifts = shifts_on(rota, place.day)
  minutes = (time.day - place.day) * minutes_in_day + time.minute
  count = room_before(rota, eve)
    + of_eve
    + of_day
    - room_before(rota, place.day)
    - room(shifts[..place.index])
  if place.day < eve { days_add_up(rota, place.day, eve) }
  if place.day > time.day { days_add_up(rota, time.day, place.day) }
  prove room_before(rota, time.day) == room_before(rota, eve) + room(shifts_on(rota, eve))
  no_turn_spans_two_minutes(shifts[place.index], minutes, count, place.turns)
}
