// When each item in the show begins. The server decides with this, and the page previews with it.
// Every time is in seconds since the midnight that begins the contest date.
import time { TimeOfDay }

pub type Changeover = Int where 0 <= it <= 300, "Enter a changeover from 0 to 300 seconds."
pub type ChangingTime = Int where 0 <= it <= 30, "Enter a changing time from 0 to 30 minutes."

pub data Settings {
  start: TimeOfDay,
  changeover_seconds: Changeover,
  changing_minutes: ChangingTime,
}

pub const usual_settings = Settings {
  start: TimeOfDay { hour: 10, minute: 0, second: 0, ms: 0 },
  changeover_seconds: 60,
  changing_minutes: 5,
}

pub fn Settings.starts(self) -> Int {
  Int(@start.hour) * 3600 + Int(@start.minute) * 60 + Int(@start.second)
}

// The longest item is a break of two hours.
pub type ItemSeconds = Int where 0 < it <= 7200

// A routine, or a break, which has no cast.
pub data Item { id: Text, is_break: Bool, seconds: ItemSeconds, cast: List<Text> }

// `waits_for` has the dancers who weren't ready when it was due.
pub data Slot { item: Item, due: Int, begins: Int, waits_for: List<Text> }

pub fn Slot.ends(self) -> Int { @begins + @item.seconds }
pub fn Slot.wait(self) -> Int { @begins - @due }

pub fn schedule(settings: Settings, items: [Item]) -> List<Slot> {
  claim result.size == items.size
    and every i in 0..items.size { identical(result[i].item, items[i]) }
  claim keeps_time(settings, result)

  var stage = Stage(settings), slots = List<Slot>()
  for at, item in items {
    invariant slots.size == at and every i in 0..at { identical(slots[i].item, items[i]) }
    invariant identical(stage.settings, settings) and stage.is_after(slots)
    invariant keeps_time(settings, slots)

    slots.push(stage.slot_for(item))
    stage.put_on(item)
  }

  slots
}

pub fn slot_of(slots: [Slot], routine_id: Str) -> Slot {
  claim result.item.id == routine_id and not result.item.is_break
  claim any slot in slots { identical(slot, result) }

  at = slots.find_where(slot => slot.item.id == routine_id and not slot.item.is_break)
    else panic("every routine is in its contest's timetable")

  slots[at]
}

// The number that every screen and sheet gives each routine, by its id. A break has none.
pub fn routine_numbers(slots: [Slot]) -> Map<Text, Int> {
  var numbers = Map<Text, Int>()
  for slot in slots {
    if not slot.item.is_break { numbers[slot.item.id] = numbers.size + 1 }
  }

  numbers
}

// Gives "10:10", or "00:00 next day".
pub fn clock(seconds: Int) -> Text {
  face = "{(seconds / 3600 % 24).zero_pad(2)}:{(seconds / 60 % 60).zero_pad(2)}"
  days = seconds / 86_400
  match days {
    0 => face
    1 => "{face} next day"
    else => "{face}, {days} days later"
  }
}

// ## The show so far

// `ready` says when each dancer who has been on will have changed.
pub type Stage { settings: Settings, free_at: Int, follows_routine: Bool, ready: Map<Text, Int> }

pub fn Stage.new(settings: Settings) -> Stage {
  Stage { settings, free_at: settings.starts(), follows_routine: false, ready: Map<Text, Int>() }
}

fn Stage.due(self, item: Item) -> Int {
  @free_at
    + if @follows_routine and not item.is_break { Int(@settings.changeover_seconds) } else { 0 }
}

// When this item would begin if it went next.
pub fn Stage.soonest(self, item: Item) -> Int {
  claim result >= @due(item)
  claim every id in item.cast {
    if @ready.get(id) is some(ready) { ready <= result }
  }

  claim result == @due(item) or any id in item.cast { @ready.get(id) == result }

  var begins = @due(item)
  for at, dancer_id in item.cast {
    invariant begins >= @due(item)
    invariant every id in item.cast[..at] {
      if @ready.get(id) is some(ready) { ready <= begins }
    }

    invariant begins == @due(item) or any id in item.cast { @ready.get(id) == begins }

    if @ready.get(dancer_id) is some(changed) and changed > begins { begins = changed }
  }

  begins
}

fn Stage.slot_for(self, item: Item) -> Slot {
  due = @due(item)
  waits_for = item.cast.filter(id => @ready.get(id) is some(ready) and ready > due)
  Slot { item, due, begins: @soonest(item), waits_for }
}

pub fn Stage.put_on(edit self, item: Item) {
  claim identical(@settings, old @settings) and @follows_routine == (not item.is_break)
  claim @free_at == (old self).soonest(item) + item.seconds
  claim every id: Text {
    if item.cast.has(id) {
      @ready.get(id) is some(ready) and ready == @free_at + @settings.changing_minutes * 60
    } else {
      @ready.get(id) == (old @ready).get(id)
    }
  }

  ends = @soonest(item) + item.seconds
  changed = ends + @settings.changing_minutes * 60
  for at, dancer_id in item.cast {
    invariant every id: Text {
      if item.cast[..at].has(id) {
        @ready.get(id) == changed
      } else {
        @ready.get(id) == (old @ready).get(id)
      }
    }

    @ready[dancer_id] = changed
  }

  @free_at = ends
  @follows_routine = not item.is_break
}

// Whether the stage is as these slots have left it.
spec fn Stage.is_after(self, slots: [Slot]) -> Bool {
  is_free = if slots.is_empty() {
    @free_at == @settings.starts() and not @follows_routine
  } else {
    last = slots[slots.size - 1]
    @free_at == end_of(last) and @follows_routine == (not last.item.is_break)
  }

  knows_everyone = every slot in slots {
    end_of(slot) <= @free_at and every id in slot.item.cast {
      @ready.get(id) is some(ready) and ready >= changed_after(@settings, slot)
    }
  }

  is_free and knows_everyone and every id: Text {
    if @ready.get(id) is some(ready) {
      any i in 0..slots.size {
        slots[i].item.cast.has(id) and ready == changed_after(@settings, slots[i])
      }
    }
  }
}

// ## What a timetable has to be

pub spec fn keeps_time(settings: Settings, slots: [Slot]) -> Bool {
  nothing_overlaps = every j in 0..slots.size {
    every i in 0..j { end_of(slots[i]) <= slots[j].begins }
  }

  everyone_can_change = every j in 0..slots.size {
    every i in 0..j {
      if share_a_dancer(slots[i], slots[j]) { changed_after(settings, slots[i]) <= slots[j].begins }
    }
  }

  each_is_due_in_turn = every j in 0..slots.size {
    slots[j].due <= slots[j].begins
      and slots[j].due
        == if j == 0 {
          settings.starts()
        } else if slots[j - 1].item.is_break or slots[j].item.is_break {
          end_of(slots[j - 1])
        } else {
          end_of(slots[j - 1]) + settings.changeover_seconds
        }
  }

  no_wait_is_needless = every j in 0..slots.size {
    slots[j].begins == slots[j].due or any i in 0..j {
      share_a_dancer(slots[i], slots[j]) and slots[j].begins == changed_after(settings, slots[i])
    }
  }

  nothing_overlaps and everyone_can_change and each_is_due_in_turn and no_wait_is_needless
}

spec fn end_of(slot: Slot) -> Int { slot.begins + slot.item.seconds }

spec fn changed_after(settings: Settings, slot: Slot) -> Int {
  end_of(slot) + settings.changing_minutes * 60
}

spec fn share_a_dancer(earlier: Slot, later: Slot) -> Bool {
  any id in later.item.cast { earlier.item.cast.has(id) }
}
