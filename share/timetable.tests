expect clock(0) == "00:00" and clock(36_659) == "10:10" and clock(86_399) == "23:59"
expect clock(86_430) == "00:00 next day" and clock(176_400) == "01:00, 2 days later"
expect schedule(usual_settings, []).is_empty()

// There are only three dancers, so that routines often share one. With nobody in it, it's a break.
type Span = Int where 30 <= it <= 600
data Sketch { seconds: Span, has_dancer: [Bool; 3] }

fn item_from(sketch: Sketch) -> Item {
  cast = [0, 1, 2].filter(n => sketch.has_dancer[n]).map(n => "dancer {n}")
  Item { id: "", is_break: cast.is_empty(), seconds: sketch.seconds, cast }
}

// Who in the cast is still changing at this time.
fn still_changing(settings: Settings, earlier: [Slot], cast: [Text], now: Int) -> List<Text> {
  cast.filter(id => {
    earlier.last_where(slot => slot.item.cast.has(id)) is some(previous)
      and now - previous.ends() < settings.changing_minutes * 60
  })
}

test "a routine goes on in the first second when nobody is changing, and names who held it up" (
  settings: Settings,
  sketches: List<Sketch>,
) {
  slots = schedule(settings, sketches.map(sketch => item_from(sketch)))
  for at, slot in slots {
    (earlier, cast) = (slots[..at], slot.item.cast)
    expect slot.waits_for == still_changing(settings, earlier, cast, slot.due)
    expect still_changing(settings, earlier, cast, slot.begins).is_empty()
    expect slot.wait() == 0
      or not still_changing(settings, earlier, cast, slot.begins - 1).is_empty()
  }
}
