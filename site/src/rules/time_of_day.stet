// The parts of the day. A promotion keeps to one, and "Lift against" can compare within one.
import ./basket { Hour }

pub table TimeOfDay | label: Str {
  all_day           | "All day"
  morning           | "Morning"
  afternoon         | "Afternoon"
  evening           | "Evening"
}

// The narrowest one that has this hour.
pub fn TimeOfDay.at(hour: Hour) -> TimeOfDay {
  if hour < 12 { :morning } else if hour < 17 { :afternoon } else { :evening }
}

pub fn TimeOfDay.covers(self, hour: Hour) -> Bool { self == :all_day or self == TimeOfDay.at(hour) }
