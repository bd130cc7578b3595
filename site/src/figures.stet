// How numbers are written on the page.

pub fn time_text(tenths: Int) -> Text {
  "{tenths / 600}:{(tenths / 10 % 60).zero_pad(2)}.{tenths % 10}"
}

expect time_text(0) == "0:00.0" and time_text(599) == "0:59.9" and time_text(7265) == "12:06.5"
