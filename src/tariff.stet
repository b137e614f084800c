// The prices that a meter is loaded with.
import ./wheel { Speed }

// An amount that's charged as it is, in whole rupees.
pub type Fee = Int where 0 <= it <= 100_000

pub type Price = Decimal(2)  // Rupees and paisa.

pub const paisa_per_rupee = 100

// A price for each kilometer or minute.
pub type Rate = Price where 0 <= it <= 100_000

pub data Rates { per_km: Rate, per_minute: Rate }

pub data Tariff {
  flag_fall: Fee,   // What a ride costs as soon as it begins.
  slow_kmh: Speed,  // Below this speed, traffic is slow.
  rates: Rates,
}
