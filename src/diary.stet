// Dates the turns of a run that's cranked by a rota. Turns are counted from the run's beginning.
import ./calendar { Instant, seconds_in_day }
import ./engine { TurnLimit }
import ./mill
import ./rota { Rota }
import ./timetable { Place, Timetable }

// `first` is the timetable's number for the run's first turn.
pub type Diary { timetable: Timetable, first: i128 }

// How long the crank turned, and in how many shifts.
pub data Worked { minutes: Int, seconds: Int, shifts: Int }

pub fn Diary.new(take rota: Rota) -> Diary {
  made = Timetable(rota)
  Diary { first: made.turns_before(made.rota.start), timetable: made }
}

// The turns that fit between `start` and `until`, unless the turn counter would fill first.
pub fn Diary.turn_limit(self) -> TurnLimit {
  until = @timetable.rota.until else return mill.max_number
  TurnLimit((@timetable.turns_before(until) - @first).clamp(0, mill.max_number))
}

// When the next turn begins, after this many.
pub fn Diary.next_begins(self, turns: Int) -> Instant {
  place = @place_after(turns)
  @instant(place, place.turns)
}

// When the last of this many turns ends, or `start` if there are none.
pub fn Diary.last_ends(self, turns: Int) -> Instant {
  start = @timetable.rota.start
  if turns == 0 { return Instant { day: start.day, second: start.minute * 60 } }
  place = @place_after(turns - 1)
  @instant(place, place.turns + 1)
}

// Shifts and `start` are on whole minutes, so only the run's last minute can be part used.
pub fn Diary.worked(self, turns: Int) -> Worked {
  if turns == 0 { return Worked { minutes: 0, seconds: 0, shifts: 0 } }
  (first, last) = (@place_after(0), @place_after(turns - 1))
  (from, to) = (@seconds_in(first, first.turns), @seconds_in(last, last.turns + 1))
  Worked {
    minutes: @sum_between(first, last, shift => shift.minutes) + to / 60 - from / 60,
    seconds: to % 60,
    shifts: @sum_between(first, last, _ => 1) + 1,
  }
}

fn Diary.sum_between(self, first: Place, last: Place, measure: fn(rota.Shift) -> Int) -> Int {
  @timetable.sum_before(last, measure) - @timetable.sum_before(first, measure)
}

fn Diary.place_after(self, turns: Int) -> Place { @timetable.place_of(@first + turns) }

// When a place's shift has had room for this many turns.
fn Diary.instant(self, place: Place, turns: i128) -> Instant {
  seconds = @timetable.shift_at(place).begins * 60 + @seconds_in(place, turns)
  Instant { day: place.day + seconds / seconds_in_day, second: seconds % seconds_in_day }
}

// The whole seconds that this many turns take in a place's shift.
fn Diary.seconds_in(self, place: Place, turns: i128) -> Int {
  Int(turns * 60 / @timetable.shift_at(place).pace)
}
