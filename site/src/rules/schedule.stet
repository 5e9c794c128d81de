// What a letter tells a party about the boat.
import ./boat { Hours, Run }
import ./days { Dates }
import ./places { Name }
import ./timetable { run_down, run_up }

pub data Schedule { town: Name, up: Hours, down: Hours }

// Which of a party's runs new hours or a new town alter.
pub type Altered = no_run | only_past_runs | coming_run

// The later of a stay's runs to have other hours, or another town, in `next`.
pub fn Schedule.last_altered_run(self, next: Schedule, dates: Dates) -> Run? {
  if @town != next.town or @down != next.down { return run_down(dates) }
  if @up != next.up { run_up(dates) } else { none }
}
