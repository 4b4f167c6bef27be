// Numbers every turn that a rota has room for, from the calendar's day 0 on. Weeks are all alike
// but for their closed dates, so a turn is found by a division and a few searches, however late it
// is. The numbers are i128s, since one minute can hold as many turns as an Int.
import ./calendar { Day, minutes_in_day }
import ./rota { DateTime, Rota, Shift }
import ./rota_rules { counts_turns_before, is_worked, number_of, room, room_before, shifts_on }

pub type Timetable {
  pub readonly rota: Rota,
  before_shift: List<List<i128>>,  // For each weekday, running totals of its shifts' turns.
  before_weekday: List<i128>,      // Running totals of the weekdays' turns.
  lost: List<i128>,                // Running totals of the turns that the closed dates cancel.
  before_closed: List<i128>,       // The turns that are worked before each closed date.
}
  claim @before_shift.size == 7
    and every weekday in 0..7 { are_totals_of(@rota.week[weekday], @before_shift[weekday]) }

  claim are_day_totals(@rota, @before_weekday, @lost)
  claim @before_closed.size == @rota.closed.size and every at, day in @rota.closed {
    @before_closed[at] == unclosed_room(@before_weekday, day) - @lost[at]
  }

// A turn's place: the day on which its shift begins, that shift's index among the day's, and the
// turns that come before it in that shift.
pub data Place { day: Day, index: Size, turns: i128 }

pub fn Timetable.new(take rota: Rota) -> Timetable {
  claim result.rota == old rota

  before_shift = rota.week.map(shifts => running_totals(shifts.map(shift => turns_in(shift))))
  weekday_turns = before_shift.map(totals => totals[totals.size - 1])
  before_weekday = running_totals(weekday_turns)
  lost = running_totals(rota.closed.map(day => weekday_turns[day % 7]))
  before_closed = List.filled_by(
    rota.closed.size,
    at => if_never_closed(before_weekday, rota.closed[at]) - lost[at],
  )
  Timetable { rota, before_shift, before_weekday, lost, before_closed }
}

fn turns_in(shift: Shift) -> i128 { i128(shift.minutes) * shift.pace }

// The sum of the amounts before each one, and then the sum of them all.
fn running_totals(amounts: [i128]) -> List<i128> {
  claim result.size == amounts.size + 1
  claim every at, total in result { total == amounts[..at].sum() }
  claim every at, amount in amounts { result[at + 1] == result[at] + amount }

  var totals: List<i128> = [0]
  for at, amount in amounts { totals.push(totals[at] + amount) }
  totals
}

// The turns of the shifts that begin before a day, if no date were closed.
fn if_never_closed(before_weekday: [i128], day: Day) -> i128 {
  day / 7 * before_weekday[7] + before_weekday[day % 7]
}

pub fn Timetable.shift_at(self, place: Place) -> Shift { @rota.week[place.day % 7][place.index] }

pub fn Timetable.place_of(self, number: i128) -> Place {
  require number >= 0
  claim is_worked(@rota, result) and number_of(@rota, result) == number

  (day, in_day) = @day_of(number)
  (index, turns) = find_in(@before_shift[day % 7], in_day)
  Place { day, index, turns }
}

// Returns the day on which a turn's shift begins, and how many of that day's turns come before it.
fn Timetable.day_of(self, number: i128) -> (Day, i128) {
  require number >= 0
  claim room_before(@rota, result.0) + result.1 == number
  claim shifts_on(@rota, result.0) == @rota.week[result.0 % 7]
  claim 0 <= result.1 < room(@rota.week[result.0 % 7])

  // With the turns of the closed dates that have passed put back, all weeks are alike.
  passed = @before_closed.partition_point(turns => turns <= number)
  unclosed = number + @lost[passed]
  weeks = unclosed / @before_weekday[7]
  (weekday, in_day) = find_in(@before_weekday, unclosed - weeks * @before_weekday[7])
  day = Int(weeks) * 7 + weekday
  prove if passed > 0 { @rota.closed[passed - 1] < day } by {
    unclosed_room_grows(self, day, @rota.closed[passed - 1])
  }

  prove if passed < @rota.closed.size { day < @rota.closed[passed] } by {
    unclosed_room_grows(self, @rota.closed[passed], day)
  }

  proof closed_dates_come_off(self, day, passed)
  proof is_open(@rota, day, passed)
  (day, in_day)
}

// Returns which of the totaled amounts a turn falls in, and how far in.
fn find_in(totals: [i128], turn: i128) -> (Size, i128) {
  require totals.size > 0 and totals[0] <= turn < totals[totals.size - 1]
  claim result.0 + 1 < totals.size and totals[result.0] <= turn < totals[result.0 + 1]
  claim result.1 == turn - totals[result.0]

  at = totals.partition_point(total => total <= turn) - 1
  (at, turn - totals[at])
}

// This is also the number of the first turn that begins at that time or later.
pub fn Timetable.turns_before(self, time: DateTime) -> i128 {
  claim result >= 0 and counts_turns_before(@rota, time, result)

  // A shift lasts a day at most, so only those of this day and its eve can be under way.
  eve = time.day - 1
  (of_eve, of_day) =
    (@turns_by(eve, minutes_in_day + time.minute), @turns_by(time.day, time.minute))
  turns = @turns_before_day(eve) + of_eve + of_day
  prove every place: Place { rota_rules.is_counted_right(@rota, time, turns, place) } by {
    rota_rules.two_days_settle_it(@rota, time, of_eve, of_day, place)
  }

  turns
}

fn Timetable.turns_before_day(self, day: Day) -> i128 {
  claim result == room_before(@rota, day)

  passed = @rota.closed.partition_point(closed => closed < day)
  proof closed_dates_come_off(self, day, passed)
  if_never_closed(@before_weekday, day) - @lost[passed]
}

// The turns that a day's shifts have made, some minutes after that day began.
fn Timetable.turns_by(self, day: Day, minutes: Int) -> i128 {
  spec worked = shifts_on(@rota, day)
  claim rota_rules.have_made(worked, minutes, result)
  claim if result > 0 { worked.size > 0 and worked[0].begins < minutes }
  claim if worked.size == 0 or worked[worked.size - 1].ends() <= minutes { result == room(worked) }

  shifts = @rota.week[day % 7]
  begun = shifts.partition_point(shift => shift.begins < minutes)
  proof rota_rules.only_the_last_is_under_way(@rota, day % 7, minutes, begun)
  if begun == 0 or @rota.closed.has(day) { return 0 }
  last = shifts[begun - 1]
  @before_shift[day % 7][begun - 1] + i128(min(minutes - last.begins, last.minutes)) * last.pace
}

// Adds up something about every shift that's worked before a place's own.
pub fn Timetable.sum_before(self, place: Place, measure: fn(Shift) -> Int) -> Int {
  by_weekday = @rota.week.map(shifts => shifts.sum(measure))
  place.day / 7 * by_weekday.sum()
    + by_weekday[..place.day % 7].sum()
    + @rota.week[place.day % 7][..place.index].sum(measure)
    - @rota.closed.filter(day => day < place.day).sum(day => by_weekday[day % 7])
}

spec fn are_totals_of(shifts: [Shift], totals: [i128]) -> Bool {
  totals.size == shifts.size + 1
    and totals[shifts.size] == room(shifts)
    and every at, total in totals { total == room(shifts[..at]) }
}

spec fn are_day_totals(rota: Rota, before_weekday: [i128], lost: [i128]) -> Bool {
  before_weekday.size == 8
    and before_weekday[0] == 0
    and (every day in 0..7 {
      before_weekday[day + 1] == before_weekday[day] + room(rota.week[day])
    })
    and lost.size == rota.closed.size + 1
    and lost[0] == 0
    and (every total in lost { total >= 0 })
    and every at, day in rota.closed { lost[at + 1] == lost[at] + room(rota.week[day % 7]) }
}

spec fn unclosed_room(before_weekday: [i128], day: Int) -> Int {
  require before_weekday.size == 8 and day >= 0

  day / 7 * before_weekday[7] + before_weekday[day % 7]
}

proof fn unclosed_room_grows(totals: Timetable, early: Int, late: Int) {
  require early >= 0 and late >= 0
  claim if early < late {
    unclosed_room(totals.before_weekday, early) + room(totals.rota.week[early % 7])
      <= unclosed_room(totals.before_weekday, late)
  }

  decreases late

  if early < late { unclosed_room_grows(totals, early, late - 1) }
}

// Just the first `passed` of the closed dates come before this day.
spec fn has_passed(rota: Rota, day: Int, passed: Int) -> Bool {
  0 <= passed <= rota.closed.size
    and (passed == 0 or rota.closed[passed - 1] < day)
    and (passed == rota.closed.size or day <= rota.closed[passed])
}

proof fn is_open(rota: Rota, day: Int, passed: Int) {
  require day >= 0 and has_passed(rota, day, passed) and has_passed(rota, day + 1, passed)
  claim shifts_on(rota, day) == rota.week[day % 7]
}

proof fn closed_dates_come_off(totals: Timetable, day: Int, passed: Int) {
  require day >= 0 and has_passed(totals.rota, day, passed)
  claim room_before(totals.rota, day)
    == unclosed_room(totals.before_weekday, day) - totals.lost[passed]
  decreases day

  if day > 0 {
    if passed > 0 and totals.rota.closed[passed - 1] == day - 1 {
      closed_dates_come_off(totals, day - 1, passed - 1)
    } else {
      is_open(totals.rota, day - 1, passed)
      closed_dates_come_off(totals, day - 1, passed)
    }
  }
}
