// The meter, and what may be done to it when.
import ./clock { LocalTime }
import ./drive { Drive, Motion, Route, Stop }
import ./logbook
import ./refusal { Refusal }
import ./ride { Extra, Ride, Status }
import ./tally
import ./tariff { Tariff }
import ./wheel { Calibration, Run }

pub type Meter {
  pub readonly tariff: Tariff? = none,
  pub readonly calibration: Calibration = wheel.default_calibration,
  pub readonly now: LocalTime = clock.initial_time,
  pub readonly ride: Ride? = none,  // The open ride, or else the last one.
  pub readonly motion: Motion = :stopped(:parked, 0),
}
  // An open ride runs on the meter's tariff, calibration and clock.
  claim if @ride is some(open) and open.is_open() {
    @tariff == open.tariff
      and @calibration == open.calibration
      and @now == open.started + open.seconds
  }
  // A drive that's going on has a second under way.
  claim if @motion is :driving(current) {
    current.route.repeats or current.seconds < current.route.speeds.value.size
  }
  // No method changes the tariff or the calibration while a ride is open.
  claim every method {
    if old @has_open_ride() { @tariff == old @tariff and @calibration == old @calibration }
  }
  // No method changes the calibration during a drive.
  claim every method {
    if old @is_driving() { @calibration == old @calibration }
  }
  // An open ride is never replaced, and its fare never goes down.
  claim every method {
    if old @ride is some(before) and before.is_open() {
      @ride is some(after)
        and after.number == before.number
        and after.started == before.started
        and after.fare() >= before.fare()
    }
  }
  // A ride that has reached the minimum by itself never falls short of it again.
  claim every method {
    if old @ride is some(before) and before.is_open() {
      @ride is some(after) and after.metered_fare() >= before.metered_fare()
    }
  }
  // An ended ride stays exactly as it is, until the next one takes its place.
  claim every method {
    if old @ride is some(before) and not before.is_open() {
      @ride is some(after) and (after == before or after.number == before.number + 1)
    }
  }
  // A method that refuses leaves everything as it was.
  claim every method {
    if fails { self == old self }
  }

pub fn Meter.new() -> Meter { Meter {} }

pub fn Meter.has_open_ride(self) -> Bool {
  claim result == (@ride?.status == :hired or @ride?.status == :paused)

  @ride is some(latest) and latest.is_open()
}

// The fare of the open ride, or else of the last one.
pub spec fn Meter.shown_fare(self) -> Int {
  if @ride is some(latest) { latest.fare() } else { 0 }
}

pub fn Meter.is_driving(self) -> Bool { @motion is :driving(_) }

fn Meter.check_no_open_ride(self) {
  if @has_open_ride() { fail Refusal.ride_open }
}

fn Meter.check_not_driving(self) {
  if @is_driving() { fail Refusal.driving }
}

// ## Settings

pub fn Meter.load_tariff(edit self, tariff: Tariff) {
  claim if old @has_open_ride() { fails } else { succeeds and @tariff == tariff }

  @check_no_open_ride()
  @tariff = tariff
}

pub fn Meter.calibrate(edit self, calibration: Calibration) {
  claim fails == (old @has_open_ride() or old @is_driving())
  claim if succeeds { @calibration == calibration }

  @check_no_open_ride()
  @check_not_driving()
  @calibration = calibration
}

pub fn Meter.set_clock(edit self, now: LocalTime) {
  claim fails == (old @has_open_ride() or old @is_driving())
  claim @now == if succeeds { now } else { old @now }

  @check_no_open_ride()
  @check_not_driving()
  @now = now
}

// ## Rides

// Returns the new ride's number.
pub fn Meter.hire(edit self) -> Int {
  claim succeeds == (old @tariff is not none and not old @has_open_ride())
  claim if succeeds { @has_open_ride() }
  claim if succeeds {
    result == (old @ride?.number else 0) + 1 and @ride?.number == result
  }

  // A ride starts at the flag fall or the minimum, with nothing left over from the last one.
  claim if succeeds {
    @tariff is some(loaded) and @shown_fare() == max(loaded.flag_fall, loaded.minimum)
  }

  claim if succeeds {
    @ride is some(hired)
      and hired.status is :hired
      and hired.seconds == 0
      and hired.extras.size == 0
  }

  claim self == Meter { ..old self, ride: @ride }

  @check_no_open_ride()
  tariff = @tariff else fail Refusal.no_tariff
  number = Size.of((@ride?.number else 0) + 1) else panic("no server lasts for 2^56 rides")
  @ride = Ride(number, tariff, @calibration, @now)
  number
}

// Pauses, resumes or ends the open ride.
pub fn Meter.set_ride_status(edit self, status: Status, named_ride: Size?) {
  claim succeeds == old @has_ride_for(named_ride)
  claim if succeeds { @ride?.status == status }
  claim @shown_fare() == old @shown_fare()
  claim self == Meter { ..old self, ride: @ride }

  ride_for(edit @ride, named_ride).set_status(status)
}

pub fn Meter.add_extra(edit self, extra: Extra, named_ride: Size?) {
  claim succeeds
    == (old @has_ride_for(named_ride) and old @ride is some(before) and before.extras.size < 100)
  claim if succeeds { @shown_fare() == old @shown_fare() + extra.rupees }
  claim if old @ride is some(before) and succeeds {
    @ride is some(after)
      and after.extras == before.extras + [extra]
      and after.status == before.status
  }

  claim self == Meter { ..old self, ride: @ride }

  ride_for(edit @ride, named_ride).add_extra(extra)
}

// The ride that a command acts on. It's the open one, which the command may name or not. This isn't
// a method, since one that lends the ride would need an exception from the claims on every method.
fn ride_for(latest: Ride?, named_ride: Size?) -> edit Ride fails Refusal {
  edit found = latest else fail Refusal.no_ride
  if not found.is_open() { fail Refusal.no_ride }
  if named_ride is some(number) and number != found.number { fail Refusal.wrong_ride }
  found
}

// A command that names no ride is for whichever one is open.
spec fn Meter.has_ride_for(self, named_ride: Size?) -> Bool {
  @has_open_ride() and (named_ride is none or named_ride == @ride?.number)
}

// ## Time

// Takes a run that a client has sent, which it can't do during a drive.
pub fn Meter.receive_run(edit self, run: Run) {
  claim succeeds == (not old @is_driving() and run.seconds <= tally.seconds_left(old self))
  claim if succeeds {
    tally.has_passed(old self, tally.steady(run.pulses, run.seconds), self)
  }

  @check_not_driving()
  @pass_time(run)
}

// Lets a run's seconds pass. Nothing else makes time pass for a ride.
fn Meter.pass_time(edit self, run: Run) {
  claim succeeds == (run.seconds <= tally.seconds_left(old self))
  claim (fails :clock_at_end) == (old @now + run.seconds > tally.clock_end)
  claim if fails { self == old self }
  claim if succeeds {
    tally.has_passed(old self, tally.steady(run.pulses, run.seconds), self)
  }

  // A pause is free, and so are pulses that no taxi could give.
  claim if old @ride?.status == :paused or tally.is_implausible(run.pulses, old @calibration) {
    @shown_fare() == old @shown_fare()
  }

  later = LocalTime.of(@now + run.seconds) else fail Refusal.clock_at_end
  if edit @ride is some(latest) and latest.is_open() { latest.count_run(run) }
  @now = later
}

// ## Drives

// Catch up with `at` first, so that the last route's seconds have been counted.
pub fn Meter.start_drive(edit self, route: Route, at: MonotonicTime) {
  claim logbook.has_started(old @motion, route, at, @motion)

  @motion = match @motion {
    :driving(current) => :driving(current.rerouted(route, at))
    :stopped(_, _) => :driving(Drive(route, at))
  }
}

pub fn Meter.park(edit self) {
  if @motion is :driving(current) { @motion = :stopped(:parked, current.seconds) }
}

// Counts each second of a drive that has fallen due by then.
pub fn Meter.catch_up(edit self, at: MonotonicTime) {
  claim logbook.has_caught_up(old self, at, self)

  :driving(so_far) = @motion else return
  var current = copy so_far
  spec start = current
  due = current.seconds_due(at)

  // A ride lasts for 30 days at most, but with none open, centuries of seconds could be due. Nobody
  // pays for those, so they needn't be judged one by one.
  if not @has_open_ride() {
    @now += current.skip_laps(min(due - current.seconds, clock.last_time - @now), @calibration)
  }

  while current.seconds < due {
    spec counted = current.seconds - start.seconds

    invariant 0 <= counted <= max(due - start.seconds, 0)
    invariant logbook.has_moved_on(start, @calibration, counted, current)
    invariant tally.has_passed(old self, logbook.stream(start, @calibration, counted), self)

    spec before = self
    @pass_time(Run { pulses: current.pulses(@calibration), seconds: 1 }) catch refusal {
      reason: Stop = if refusal is :clock_at_end { :clock_at_end } else { :ride_too_long }
      @motion = :stopped(reason, current.seconds)
      return
    }

    proof tally.lines_join(
      old self,
      logbook.stream(start, @calibration, counted),
      before,
      tally.steady(current.pulses(@calibration), 1),
      self,
    )
    current.pass_second(@calibration)
  }

  @motion = if current.is_finished() {
    :stopped(:finished, current.seconds)
  } else {
    :driving(current)
  }
}
