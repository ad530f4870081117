// Lengths and times as people read them.
import ./part { Thousandths }

pub fn millimetres(length: Thousandths) -> Text { "{length.text().without_trailing_zeros()} mm" }

// Rounds up to a whole minute.
pub fn hours_and_minutes(seconds: Int) -> Text {
  minutes = seconds.ceil_div(60)
  "{minutes / 60}h{(minutes % 60).zero_pad(2)}m"
}

expect millimetres(40) == "40 mm" and millimetres(0.05) == "0.05 mm"
expect hours_and_minutes(3541) == "1h00m" and hours_and_minutes(90_060) == "25h01m"
