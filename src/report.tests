test clock {
  0, 30                            => "0d 00:00:00"
  29, 30                           => "0d 00:00:58"
  43_199, 30                       => "0d 23:59:58"
  43_200, 30                       => "1d 00:00:00"
  1, 7                             => "0d 00:00:08"
  mill.max_number, 1               => "694444444444444d 10:39:00"
  mill.max_number, Int.max_value() => "0d 00:00:06"
}

test cranking {
  0, 30       => "0 turns: 0 seconds at 30 turns a minute"
  1, 1        => "1 turn: 1 minute at 1 turn a minute"
  90_061, 60  => "90,061 turns: 1 day 1 hour 1 minute 1 second at 60 turns a minute"
  172_805, 60 => "172,805 turns: 2 days 5 seconds at 60 turns a minute"
}

test decimal {
  -120, 0             => "-120"
  -120, 2             => "-1.20"
  -5, 3               => "-0.005"
  0, 1                => "0.0"
  mill.max_number, 18 => "0.999999999999999999"
}
