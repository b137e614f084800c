// The prices that a meter is loaded with.
import ./clock { LocalTime, MinuteOfDay }
import ./wheel { ChangeoverSpeed }

// An amount that's charged as it is, in whole rupees.
pub type Fee = Int where 0 <= it <= 100_000

pub type Price = Decimal(2)  // Rupees and paisa.

pub const paisa_per_rupee = 100

// A price for each kilometer or minute.
pub type Rate = Price where 0 <= it <= 100_000

pub data Rates { per_km: Rate, per_minute: Rate }

// A night may run past midnight, or lie within one day.
pub data Night { from: MinuteOfDay, until: MinuteOfDay, rates: Rates } where from != until

pub data Tariff {
  flag_fall: Fee,             // What a ride costs as soon as it begins.
  slow_kmh: ChangeoverSpeed,  // Below this speed, traffic is slow.
  day_rates: Rates,
  night: Night?,
  minimum: Fee,  // The least that a ride costs, before its extras.
}

// Returns whether the second that begins then is charged at the night rates.
pub fn Tariff.is_night(self, at: LocalTime) -> Bool {
  // It's night if less time has passed since a night last began than a night lasts.
  claim result
    == (@night is some(night)
      and (at - night.from * 60).floor_mod(86_400)
        < ((night.until - night.from) * 60).floor_mod(86_400))

  night = @night else return false
  minute = clock.minute_of_day(at)
  if night.from < night.until {
    night.from <= minute < night.until
  } else {
    night.from <= minute or minute < night.until
  }
}

// A tariff with no night has the same rates around the clock.
pub fn Tariff.night_rates(self) -> Rates { @night?.rates else @day_rates }
