// How numbers are written on the page.
import ./score { Score }

pub fn time_text(tenths: Int) -> Text {
  "{tenths / 600}:{(tenths / 10 % 60).zero_pad(2)}.{tenths % 10}"
}

pub fn best_text(best: Score) -> Text { "{time_text(best.tenths)} · {best.percent_kept}% kept" }

expect time_text(0) == "0:00.0" and time_text(599) == "0:59.9" and time_text(7265) == "12:06.5"
