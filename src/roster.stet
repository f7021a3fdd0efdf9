// Each midwife's hours. Other modules can change them only through the methods here.
import server/store
import ./hours { Hours, Span }
import ./team { Name }

pub data Schedule { worked: Hours = Hours() }

pub type Roster { schedules: store.Table<Name, Schedule> = store.Table() }

pub Roster is store.Tables

pub fn Roster.new() -> Roster { Roster {} }

pub fn Roster.schedule(self, midwife: Name) -> Schedule { @schedules.get(midwife) else Schedule {} }

pub fn Roster.add_work(edit self, midwife: Name, span: Span) {
  @schedules.put(midwife, Schedule { worked: @schedule(midwife).worked.union(span.hours()) })
}
