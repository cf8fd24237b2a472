// Shop time, which both the server and the page add up and print.

pub type Hours = Decimal(2)

// Prints 1.50 as "1.5 h", and 8.00 as "8 h".
pub fn hours_text(hours: Hours) -> Text {
  (whole, hundredths) = (hours.units / 100, hours.units % 100)
  if hundredths == 0 { return "{whole.with_commas()} h" }
  if hundredths % 10 == 0 { return "{whole.with_commas()}.{hundredths / 10} h" }
  "{whole.with_commas()}.{hundredths.zero_pad(2)} h"
}

expect hours_text(0) == "0 h"
expect hours_text(1.5) == "1.5 h"
expect hours_text(0.05) == "0.05 h"
expect hours_text(1200) == "1,200 h"
