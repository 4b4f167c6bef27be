// Sets answers and bells as lines of output. A table can have millions of rows, so this writes
// eight digits at a time into one buffer. report.clock, Instant.text and report.decimal say what
// the lines have to be.
import io
import ./calendar { Instant, seconds_in_day }
import ./mill { Number, Places }
import ./timing { Timing }

// An answer, or a bell if it has no places. The turns are counted from the start of its batch.
pub data Entry { turns: Int, number: Number = 0, places: Places? = none }

pub type Printer { timing: Timing, buffer: List<u8> = [] }

// The longest line has 60 bytes, and a store may write up to 7 past the digits that it's for.
const line_room = 67

pub fn Printer.new(timing: Timing) -> Printer { Printer { timing } }

// Prints a line for each entry of a batch that began after `start` turns.
pub fn Printer.print(edit self, start: Int, entries: [Entry]) {
  Stdout.write(@lines(start, entries))
}

// Fails if output was lost, or an engine that never halts would crank on for nobody.
pub fn flush() {
  if Stdout.flush() is :failed(reason) and reason != :busy {
    fail io.Error { path: "standard output", reason }
  }
}

fn Printer.lines(edit self, start: Int, entries: [Entry]) -> edit [u8] {
  @buffer.grow_to(entries.size * line_room, 0)
  size = match @timing {
    :nonstop(pace) => put_lines(edit @buffer, entries, (edit line, turns) => {
      put_clock(edit line, u64(start + turns), u64(pace))
    })
    :by_rota(dates) => put_lines(edit @buffer, entries, (edit line, turns) => {
      put_instant(edit line, dates.last_ends(start + turns))
    })
  }

  @buffer[..size]
}

// This and the functions below return where their bytes end.
inline fn put_lines(
  edit out: [u8],
  entries: [Entry],
  put_time: fn(edit [u8], Int) -> Size,
) -> Size {
  var size: Size = 0
  for entry in entries {
    edit line = out[size..size + line_room]
    var at = put_time(edit line, entry.turns)
    if entry.places is some(places) {
      at = put_decimal(edit line, at, entry.number, places)
    } else {
      line[at..at + 4].copy_from("bell")
      at += 4
    }

    line[at] = '\n'
    size += at + 1
  }

  size
}

const blank_date = "-00-00  ".bytes.load_le64(0)
const blank_clock = "00:00:00".bytes.load_le64(0)

inline fn put_clock(edit line: [u8], turns: u64, pace: u64) -> Size {
  (days, seconds) = days_and_seconds(turns, pace)
  at = put_whole(edit line, 0, days)
  line.store_le16(at, 0x2064)  // "d "
  put_time_of_day(edit line, at + 2, seconds)
}

inline fn put_instant(edit line: [u8], instant: Instant) -> Size {
  date = calendar.date_of(instant.day)
  line[..3].copy_from(calendar.weekday_names[instant.day % 7])
  line[3] = ' '
  at = if date.year < 10_000 {
    line.store_le64(4, four_digits[date.year] | eight_zeros)
    8
  } else {
    put_whole(edit line, 4, u64(date.year))
  }

  line.store_le64(at, blank_date | eight_digits(u64(date.month * 100_000 + date.day * 100)))
  put_time_of_day(edit line, at + 7, u32(instant.second))
}

// Writes the two spaces after it too.
inline fn put_time_of_day(edit line: [u8], at: Size, seconds: u32) -> Size {
  // Hours, minutes and seconds sit three bytes apart, and are split into digits together.
  minutes = seconds / 60
  fields = u64(minutes / 60) | (u64(minutes % 60) << 24) | (u64(seconds % 60) << 48)

  // Dividing by 10 would mix the three fields. But for any n below 100, n * 103 / 1024 has the same
  // whole part as n / 10, and n * 103 fits its field. The shift spills each product's low bits into
  // the field below, so the mask keeps just the four bits of each tens digit.
  tens = ((fields * 103) >> 10) & 0x000f_0000_0f00_000f
  line.store_le64(at, blank_clock | tens | ((fields - tens * 10) << 8))
  line.store_le16(at + 8, 0x2020)
  at + 10
}

inline fn days_and_seconds(turns: u64, pace: u64) -> (u64, u32) {
  if turns <= u64.max_value() / 60 {
    seconds = turns * 60 / pace
    return (seconds / seconds_in_day, u32(seconds % seconds_in_day))
  }

  wide = i128(turns) * 60 / pace
  (u64(wide / seconds_in_day), u32(wide % seconds_in_day))
}

inline fn put_decimal(edit line: [u8], start: Size, number: Number, places: Places) -> Size {
  line[start] = '-'
  at = start + Int(number < 0)
  size = u64(number.abs())
  if places == 0 { return put_whole(edit line, at, size) }

  // A 1 in front of the fraction keeps its zeros, and the point then takes its place.
  unit = u64(mill.powers_of_ten[places])
  whole = size / unit
  point = put_whole(edit line, at, whole)
  end = put_whole(edit line, point, size - whole * unit + unit)
  line[point] = '.'
  end
}

const eight_places = 100_000_000
const eight_zeros = "00000000".bytes.load_le64(0)

inline fn put_whole(edit line: [u8], start: Size, number: u64) -> Size {
  if number < eight_places { return put_leading(edit line, start, number) }
  upper = number / eight_places
  at = if upper < eight_places {
    put_leading(edit line, start, upper)
  } else {
    middle = put_leading(edit line, start, upper / eight_places)
    put_eight(edit line, middle, upper % eight_places)
  }

  put_eight(edit line, at, number % eight_places)
}

// Leaves out the zeros in front, but never the last digit.
inline fn put_leading(edit line: [u8], at: Size, number: u64) -> Size {
  digits = if number < 10_000 { u64(four_digits[number]) << 32 } else { eight_digits(number) }
  zeros = (digits | (1 << 56)).trailing_zeros() / 8
  line.store_le64(at, (digits | eight_zeros) >> (8 * zeros))
  at + 8 - zeros
}

inline fn put_eight(edit line: [u8], at: Size, number: u64) -> Size {
  line.store_le64(at, eight_digits(number) | eight_zeros)
  at + 8
}

// Each has a digit in each byte, with the first in the lowest.
const four_digits: [u32; 10_000] = spell_each_four_digits()

fn spell_each_four_digits() -> [u32; 10_000] {
  var all = [u32(0); 10_000]
  for n in 0..10_000 {
    all[n] = u32((n / 1000) | ((n / 100 % 10) << 8) | ((n / 10 % 10) << 16) | ((n % 10) << 24))
  }

  all
}

inline fn eight_digits(number: u64) -> u64 {
  u64(four_digits[number / 10_000]) | (u64(four_digits[number % 10_000]) << 32)
}
