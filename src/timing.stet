// How a run's turns are told as times: by a crank that never rests, or by a rota.
import ./diary { Diary }
import ./engine { TurnLimit }
import ./mill
import ./report
import ./rota { Pace }

pub type Timing = nonstop(Pace) | by_rota(Frozen<Diary>)

pub fn Timing.turn_limit(self) -> TurnLimit {
  match self {
    :nonstop(_) => mill.max_number
    :by_rota(dates) => dates.turn_limit()
  }
}

// The time on the trace line of a card that's drawn after this many turns.
pub fn Timing.drawn_at(self, turns: Int) -> Text {
  match self {
    :nonstop(pace) => report.clock(turns, pace)
    :by_rota(dates) => "{dates.next_begins(turns)}"
  }
}

// What the last line says of a run of this many turns.
pub fn Timing.summary(self, turns: Int) -> Text {
  match self {
    :nonstop(pace) => report.cranking(turns, pace)
    :by_rota(dates) => report.cranking_in_shifts(turns, dates.worked(turns), dates.last_ends(turns))
  }
}
