// How a healthy wheel behaves. This is all that the proofs assume of real wheels, besides their
// offsets, and none of it is built.

import ../driver/alphabet { Alphabet }
import ../driver/wheel { Wheel }

// What has passed between the driver and one wheel: a pulse, or an answer from its sensor.
pub type Event = pulse | home | away

// Returns how many flaps past home a wheel is, if it was `start` past home before event `since` and
// has been healthy from then on. So each pulse has dropped one flap, and its sensor has told the
// truth. Returns none if the answers rule that out.
pub spec fn healthy_position(events: [Event], lap: Int, since: Int, start: Int) -> Int? {
  claim if result is some(past_home) { 0 <= start < lap and 0 <= past_home < lap }

  if events.size <= max(since, 0) {
    return if 0 <= start < lap { start } else { none }
  }

  past_home = try healthy_position(events[..events.size - 1], lap, since, start)
  match events[events.size - 1] {
    :pulse => if past_home + 1 < lap { past_home + 1 } else { 0 }
    :home => if past_home == 0 { past_home } else { none }
    :away => if past_home != 0 { past_home } else { none }
  }
}

// The claims about healthy wheels would be empty if no history counted as healthy.
pub proof fn a_working_wheel_is_healthy(events: [Event], lap: Size, since: Size, start: Size) {
  require since <= events.size, start < lap
  claim healthy_position(events[..since], lap, since, start) == start
  claim if healthy_position(events, lap, since, start) is some(past_home) {
    healthy_position(events + [answer(past_home == 0)], lap, since, start) == past_home
      and healthy_position(events + [Event.pulse], lap, since, start) == (past_home + 1) % lap
  }
}

// The sensor last said home less than a lap after it had said so before, and home hasn't come due
// since.
pub spec fn has_early_home(events: [Event], lap: Int) -> Bool {
  last = events.last() else return false
  earlier = events[..events.size - 1]
  is_within_lap = pulses_since_home(earlier) is some(pulses) and pulses < lap
  match last {
    :pulse => has_early_home(earlier, lap)
    :home => is_within_lap
    :away => is_within_lap and has_early_home(earlier, lap)
  }
}

// Returns none if the sensor has never said home.
spec fn pulses_since_home(events: [Event]) -> Int? {
  last = try events.last()
  if last is :home { return 0 }
  (try pulses_since_home(events[..events.size - 1])) + Int(last is :pulse)
}

pub spec fn answer(is_home: Bool) -> Event {
  if is_home { :home } else { :away }
}

pub spec fn with_event(histories: [List<Event>], wheel: Int, event: Event) -> [List<Event>] {
  histories.with_item_at(wheel, histories[wheel] + [event])
}

// A wheel that has been healthy all along is in step, wherever it started. One that has been
// healthy since it was at home has kept its count, unless it had already used up its patience. Only
// a wheel that has been at home, and whose sensor has agreed with its pulses since, is counting.
pub spec fn follows(wheel: Wheel, events: [Event], lap: Int) -> Bool {
  opaque
  from_any_start = every start in 0..lap {
    if healthy_position(events, lap, 0, start) is some(past_home) {
      wheel.is_in_step(lap, past_home) and not wheel.is_in_doubt()
    }
  }

  from_any_home = every since, event in events {
    if event is :home and healthy_position(events, lap, since, 0) is some(past_home) {
      wheel.mode is :jammed or (wheel.mode is :counting and wheel.is_in_step(lap, past_home))
    }
  }

  sensor_agrees = any since, event in events {
    event is :home and healthy_position(events, lap, since, 0) is not none
  }

  from_any_start
    and from_any_home
    and (wheel.mode is not :counting or sensor_agrees)
    and follows_sensor(wheel, events, lap)
}

// Healthy or not, a wheel counts the pulses since its sensor last said home, and knows whether that
// was early.
spec fn follows_sensor(wheel: Wheel, events: [Event], lap: Int) -> Bool {
  pulses = pulses_since_home(events)
  match wheel.mode {
    :unread => events.is_empty() and wheel.is_fresh()
    :seeking => (pulses else lap) >= lap and not has_early_home(events, lap)
    :counting => pulses == Int(wheel.count) + Int(wheel.needs_reading())
      and (wheel.count == 0 or events.has(:away))
      and wheel.is_in_doubt() == has_early_home(events, lap)
    :jammed => true
  }
}

pub proof fn reading_is_followed(
  wheel: Wheel,
  events: [Event],
  alphabet: Alphabet,
  is_home: Bool,
  patience: u8,
) {
  require wheel.fits(alphabet), wheel.needs_reading(), follows(wheel, events, alphabet.flaps.size)
  claim follows(
    wheel.after_reading(alphabet, is_home, patience),
    events + [answer(is_home)],
    alphabet.flaps.size,
  )
}

pub proof fn pulse_is_followed(wheel: Wheel, events: [Event], alphabet: Alphabet) {
  require wheel.fits(alphabet),
    not wheel.needs_reading(),
    wheel.lag() > 0,
    follows(wheel, events, alphabet.flaps.size)
  claim follows(wheel.after_pulse(), events + [Event.pulse], alphabet.flaps.size)
}
