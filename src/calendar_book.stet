// The machines' calendars. Only this module touches their table, and each of its functions asks for
// a permission from access.stet.
import server/store
import ./access { Planner, Visible }
import ./analysis/period { Period }
import ./analysis/working_time { WorkingTime }
import ./calendar { Calendar }

// Its key is the serial number.
pub type CalendarBook { calendars: store.Table<Text, Calendar> = store.Table() }

pub CalendarBook is store.Tables

pub fn CalendarBook.new() -> CalendarBook { CalendarBook {} }

pub fn CalendarBook.get(self, visible: Visible) -> Calendar? { @calendars.get(visible.serial) }

// Without a calendar, all time is working time.
pub fn CalendarBook.working_time(self, visible: Visible, period: Period) -> WorkingTime {
  claim result.period == period
  claim if @calendars.row(visible.serial) is none {
    every at: Int { result.includes(at) == period.has(at) }
  }

  calendar = @get(visible) else return WorkingTime.all_of(period)
  calendar.working_time(period)
}

pub fn CalendarBook.put(edit self, planner: Planner, take calendar: Calendar) {
  @calendars.put(planner.serial, calendar)
}

// Returns false if the machine had none.
pub fn CalendarBook.remove(edit self, planner: Planner) -> Bool {
  had_one = @calendars.has(planner.serial)
  @calendars.remove(planner.serial)
  had_one
}

// For `State.rules`: whether `is_allowed` holds for each machine whose calendar has changed.
pub fn CalendarBook.only_changed(self, before: CalendarBook, is_allowed: fn(Str) -> Bool) -> Bool {
  @calendars.all_changes(before.calendars, (serial, _, _) => is_allowed(serial))
}
