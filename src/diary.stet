// Dates the turns of a run that's cranked by a rota. Turns are counted from the run's beginning.
import ./calendar { Instant, seconds_in_day }
import ./engine { TurnLimit }
import ./mill
import ./rota { Rota, Shift }
import ./rota_rules { counts_turns_before, is_worked, number_of, second_at, second_of }
import ./timetable { Place, Timetable }

// `first` is the timetable's number for the run's first turn.
pub type Diary { timetable: Timetable, first: i128 }
  claim @first >= 0 and counts_turns_before(@timetable.rota, @timetable.rota.start, @first)

// How long the crank turned, and in how many shifts.
pub data TimeWorked { minutes: Int, seconds: Int, shifts: Int }

pub fn Diary.new(take rota: Rota) -> Diary {
  claim result.rota() == old rota

  made = Timetable(rota)
  Diary { first: made.turns_before(made.rota.start), timetable: made }
}

// The turns that fit between `start` and `until`, unless the turn counter would fill first.
pub fn Diary.turn_limit(self) -> TurnLimit {
  claim every place: Place {
    if is_worked(@rota(), place) and 0 <= @turns_to(place) < mill.max_number {
      (@turns_to(place) < result)
        == if @rota().until is some(time) {
          second_of(@rota(), place, place.turns) < second_at(time)
        }
    }
  }

  until = @timetable.rota.until else return mill.max_number
  TurnLimit((@timetable.turns_before(until) - @first).clamp(0, mill.max_number))
}

// When the next turn begins, after this many.
pub fn Diary.next_begins(self, turns: Int) -> Instant {
  require turns >= 0

  // That turn is in a shift that's worked, and not before `start`.
  claim @place_after(turns) returns _
  spec next = @place_after(turns)
  claim is_worked(@rota(), next) and seconds_to(result) == second_of(@rota(), next, next.turns)
  claim seconds_to(result) >= second_at(@rota().start)

  place = @place_after(turns)
  @instant(place, place.turns)
}

// When the last of this many turns ends, or `start` if there are none.
pub fn Diary.last_ends(self, turns: Int) -> Instant {
  claim if turns == 0 { seconds_to(result) == second_at(@rota().start) }
  claim if turns > 0 { @place_after(turns - 1) returns _ }
  claim if turns > 0 {
    last = @place_after(turns - 1)
    is_worked(@rota(), last) and seconds_to(result) == second_of(@rota(), last, last.turns + 1)
  }

  start = @timetable.rota.start
  if turns == 0 { return Instant { day: start.day, second: start.minute * 60 } }
  place = @place_after(turns - 1)
  @instant(place, place.turns + 1)
}

// Shifts and `start` are on whole minutes, so only the run's last minute can be part used.
pub fn Diary.worked(self, turns: Int) -> TimeWorked {
  if turns == 0 { return TimeWorked { minutes: 0, seconds: 0, shifts: 0 } }
  (first, last) = (@place_after(0), @place_after(turns - 1))
  (from, to) = (@seconds_in(first, first.turns), @seconds_in(last, last.turns + 1))
  TimeWorked {
    minutes: @sum_between(first, last, shift => shift.minutes) + to / 60 - from / 60,
    seconds: to % 60,
    shifts: @sum_between(first, last, _ => 1) + 1,
  }
}

fn Diary.sum_between(self, first: Place, last: Place, measure: fn(Shift) -> Int) -> Int {
  @timetable.sum_before(last, measure) - @timetable.sum_before(first, measure)
}

fn Diary.place_after(self, turns: Int) -> Place {
  require turns >= 0
  claim is_worked(@rota(), result) and @turns_to(result) == turns

  @timetable.place_of(@first + turns)
}

// When a place's shift has had room for this many turns.
fn Diary.instant(self, place: Place, turns: i128) -> Instant {
  seconds = @timetable.shift_at(place).begins * 60 + @seconds_in(place, turns)
  Instant { day: place.day + seconds / seconds_in_day, second: seconds % seconds_in_day }
}

// The whole seconds that this many turns take in a place's shift.
fn Diary.seconds_in(self, place: Place, turns: i128) -> Int {
  Int(turns * 60 / @timetable.shift_at(place).pace)
}

pub spec fn Diary.rota(self) -> Rota { @timetable.rota }

// The run's turns before it gets to a place.
pub spec fn Diary.turns_to(self, place: Place) -> Int {
  require is_worked(@rota(), place)

  number_of(@rota(), place) - @first
}

pub spec fn seconds_to(instant: Instant) -> Int { instant.day * 86_400 + instant.second }

// Every turn that there's room for from `start` on is made by a run that goes on for long enough.
pub proof fn no_working_time_is_skipped(diary: Diary, place: Place) {
  spec given = diary.rota()

  require is_worked(given, place) and second_of(given, place, place.turns) >= second_at(given.start)

  spec turns = diary.turns_to(place)
  claim turns >= 0
  claim if turns <= Int.max_value() and diary.place_after(turns) returns found { found == place }

  if turns <= Int.max_value() and diary.place_after(turns) returns found {
    rota_rules.no_two_turns_share_a_number(given, found, place)
  }
}

// A turn begins and ends before any later turn begins.
pub proof fn times_never_go_backward(diary: Diary, early: Int, late: Int) {
  require 0 <= early < late <= Int.max_value()
  claim if diary.next_begins(early) returns begins
      and diary.last_ends(early + 1) returns ends
      and diary.next_begins(late) returns later {
    seconds_to(begins) <= seconds_to(ends) <= seconds_to(later)
  }

  if diary.place_after(early) returns a and diary.place_after(late) returns b {
    rota_rules.a_turn_ends_before_a_later_one_begins(diary.rota(), a, b)
  }
}
