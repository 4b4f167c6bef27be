// Numbers every turn that a rota has room for, from the calendar's day 0 on. Weeks are all alike
// but for their closed dates, so a turn is found by a division and a few searches, however late it
// is. The numbers are i128s, since one minute can hold as many turns as an Int.
import ./calendar { Day, minutes_in_day }
import ./rota { DateTime, Rota, Shift }

pub type Timetable {
  pub readonly rota: Rota,
  before_shift: List<List<i128>>,  // For each weekday, running totals of its shifts' turns.
  before_weekday: List<i128>,      // Running totals of the weekdays' turns.
  lost: List<i128>,                // Running totals of the turns that the closed dates cancel.
  before_closed: List<i128>,       // The turns that are worked before each closed date.
}

// A turn's place: the day on which its shift begins, that shift's index among the day's, and the
// turns that come before it in that shift.
pub data Place { day: Day, index: Size, turns: i128 }

pub fn Timetable.new(take rota: Rota) -> Timetable {
  before_shift = rota.week.map(shifts => running_totals(shifts.map(shift => turns_in(shift))))
  weekday_turns = before_shift.map(totals => totals[totals.size - 1])
  before_weekday = running_totals(weekday_turns)
  lost = running_totals(rota.closed.map(day => weekday_turns[day % 7]))
  before_closed = List.filled_by(
    rota.closed.size,
    at => if_never_closed(before_weekday, rota.closed[at]) - lost[at],
  )
  Timetable { rota, before_shift, before_weekday, lost, before_closed }
}

fn turns_in(shift: Shift) -> i128 { i128(shift.minutes) * shift.pace }

// The sum of the amounts before each one, and then the sum of them all.
fn running_totals(amounts: [i128]) -> List<i128> {
  var totals: List<i128> = [0]
  for at, amount in amounts { totals.push(totals[at] + amount) }
  totals
}

// The turns of the shifts that begin before a day, if no date were closed.
fn if_never_closed(before_weekday: [i128], day: Day) -> i128 {
  day / 7 * before_weekday[7] + before_weekday[day % 7]
}

pub fn Timetable.shift_at(self, place: Place) -> Shift { @rota.week[place.day % 7][place.index] }

pub fn Timetable.place_of(self, number: i128) -> Place {
  require number >= 0

  unclosed = number + @lost[@before_closed.partition_point(turns => turns <= number)]
  weeks = unclosed / @before_weekday[7]
  (weekday, in_day) = find_in(@before_weekday, unclosed - weeks * @before_weekday[7])
  (index, turns) = find_in(@before_shift[weekday], in_day)
  Place { day: Int(weeks) * 7 + weekday, index, turns }
}

// Returns which of the totaled amounts a turn falls in, and how far in.
fn find_in(totals: [i128], turn: i128) -> (Size, i128) {
  at = totals.partition_point(total => total <= turn) - 1
  (at, turn - totals[at])
}

// This is also the number of the first turn that begins at that time or later.
pub fn Timetable.turns_before(self, time: DateTime) -> i128 {
  // A shift lasts a day at most, so only those of this day and its eve can be under way.
  eve = time.day - 1
  @turns_before_day(eve)
    + @turns_by(eve, minutes_in_day + time.minute)
    + @turns_by(time.day, time.minute)
}

fn Timetable.turns_before_day(self, day: Day) -> i128 {
  if_never_closed(@before_weekday, day)
    - @lost[@rota.closed.partition_point(closed => closed < day)]
}

// The turns that a day's shifts have made, some minutes after that day began.
fn Timetable.turns_by(self, day: Day, minutes: Int) -> i128 {
  shifts = @rota.week[day % 7]
  begun = shifts.partition_point(shift => shift.begins < minutes)
  if begun == 0 or @rota.closed.has(day) { return 0 }
  last = shifts[begun - 1]
  @before_shift[day % 7][begun - 1] + i128(min(minutes - last.begins, last.minutes)) * last.pace
}

// Adds up something about every shift that's worked before a place's own.
pub fn Timetable.sum_before(self, place: Place, measure: fn(Shift) -> Int) -> Int {
  by_weekday = @rota.week.map(shifts => shifts.sum(measure))
  place.day / 7 * by_weekday.sum()
    + by_weekday[..place.day % 7].sum()
    + @rota.week[place.day % 7][..place.index].sum(measure)
    - @rota.closed.filter(day => day < place.day).sum(day => by_weekday[day % 7])
}
