// Hours of work, which are exact so that totals add up.

pub type Hours = Decimal(2)

// Leaves out the zeros that nobody would write, as in "6 h" and "2.5 h".
pub fn in_hours(hours: Hours) -> Text {
  digits = hours.text()
  short = digits.strip_suffix(".00") else digits.strip_suffix("0") else digits
  "{short} h"
}

expect in_hours(0) == "0 h" and in_hours(10) == "10 h" and in_hours(100) == "100 h"
expect in_hours(2.5) == "2.5 h" and in_hours(0.25) == "0.25 h" and in_hours(1.05) == "1.05 h"
