// How one day goes, in seconds from its start.
import ./story { Call }

pub const day_length = 18.0

// Each phase lasts until the next one starts. `hour` is what the office clock says at its start.
pub table Phase | start: F64 | hour: F64 | label: Str {
  morning       | 0.0        | 8.0       | "Morning deliveries"
  setting_off   | 2.6        | 12.0      | "Lunchtime call"
  talking       | 4.0        | 12.1      | "Lunchtime call"
  going_on      | 9.7        | 12.6      | "Lunchtime call"
  at_window     | 10.9       | 12.7      | "Lunchtime call"
  going_back    | 13.3       | 13.0      | "Afternoon"
  night         | 14.6       | 18.0      | "Night service"
}

pub fn Phase.at(seconds: F64) -> Phase {
  Phase.all.last_where(phase => phase.start <= seconds) else :morning
}

fn Phase.next(self) -> Phase? { Phase.all.get(Int(self) + 1) }
pub fn Phase.end(self) -> F64 { @next()?.start else day_length }

// How much of the current phase has gone, from 0 to 1.
pub fn share_of_phase(seconds: F64) -> F64 {
  phase = Phase.at(seconds)
  (seconds - phase.start) / (phase.end() - phase.start)
}

// This goes past 24 in the small hours.
pub fn hour_at(seconds: F64) -> F64 {
  phase = Phase.at(seconds)
  next_hour = phase.next()?.hour else (Phase.morning.hour + 24.0)
  phase.hour + (next_hour - phase.hour) * share_of_phase(seconds)
}

// This is 0 by day and 1 in the dead of night.
pub fn darkness_at(seconds: F64) -> F64 {
  dusk = (seconds - Phase.night.start) / 1.4 + 0.5
  dawn = (day_length - seconds) / 1.0
  min(dusk, dawn).clamp(0.0, 1.0)
}

// How many steps down the cord Martin is. He stops to talk at the day's new station.
pub fn steps_walked(seconds: F64, station: F64, window: F64) -> F64 {
  (from, to) = match Phase.at(seconds) {
    :morning | :night => (0.0, 0.0)
    :setting_off => (0.0, station)
    :talking => (station, station)
    :going_on => (station, window)
    :at_window => (window, window)
    :going_back => (window, 0.0)
  }

  from + (to - from) * eased(share_of_phase(seconds))
}

pub const chat_length = 2.7

// How many steps along their line a colleague is. They get to its end at `arrival` and stop for a
// chat, and for the rest of the day they go up and down it.
pub fn steps_strolled(seconds: F64, arrival: F64, length: F64) -> F64 {
  seconds_away = max(arrival - seconds, max(0.0, seconds - arrival - chat_length))
  ((8.0 * seconds_away).floor_mod(2.0 * length) - length).abs()
}

// Makes a change from 0 to 1 start and stop gently.
pub fn eased(share: F64) -> F64 { share * share * (3.0 - 2.0 * share) }

// What he's saying, if he isn't walking or working.
pub fn words_at(seconds: F64, call: Call) -> Text? {
  match Phase.at(seconds) {
    :talking => call.lines.get((share_of_phase(seconds) * F64(call.lines.size)).to_int_clamped())
    :at_window => call.sky
    else => none
  }
}
