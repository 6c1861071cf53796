// How long a routine lasts, and how any span of time is written.

pub type LengthInSeconds = Int where 30 <= it <= 600

// It's typed, sent and saved as minutes and seconds, such as "2:30".
pub data Length { seconds: LengthInSeconds }

pub Length is Shown {
  fn text(self) -> Text { "{@seconds / 60}:{(@seconds % 60).zero_pad(2)}" }
}

pub Length is FromText {
  misfit = "must be from 0:30 to 10:00, in minutes and seconds"

  fn read(text: Str) -> Length? {
    (before, some(after)) = text.trim().cut(':') else return none
    if before.size > 2 or after.size != 2 { return none }
    (minutes, seconds) = (try before.parse_digits(10), try after.parse_digits(10))
    if seconds >= 60 { return none }
    Length { seconds: try LengthInSeconds.of(minutes * 60 + seconds) }
  }
}

pub const usual_length = Length { seconds: 180 }

// Gives "1 h 3 min 30 s", "10 min" or "0 min", which can't be taken for a clock time.
pub fn span(seconds: Int) -> Text {
  require seconds >= 0

  if seconds == 0 { return "0 min" }
  parts = [(seconds / 3600, "h"), (seconds / 60 % 60, "min"), (seconds % 60, "s")]
  parts.filter(((count, _)) => count > 0).map(((count, unit)) => "{count} {unit}").join(" ")
}
