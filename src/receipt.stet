// A ride's fare, item by item.
import ./ride { ExtraName, Ride }
import ./tariff { Rate, Rates, Tariff }
import ./usage { Usage }
import ./wheel { Calibration }

pub type Period = day | night

pub type Service =
  | flag_fall
  | distance(period: Period, meters: Int, per_km: Rate)
  | time(period: Period, seconds: Int, per_minute: Rate)
  | minimum_top_up
  | extra(name: ExtraName)

pub data Item { service: Service, rupees: Int }

pub fn items(ride: Ride) -> List<Item> {
  // The items add up to the fare, and none of them takes anything off it.
  claim result.sum(item => item.rupees) == ride.fare()
  claim every item in result { item.rupees >= 0 }

  // Nothing is billed that wasn't used, or at a price that the tariff doesn't have.
  claim every item in result { is_owed(item, ride) }

  // The flag fall comes first and the extras last, with an item between for each kind of usage.
  // A ride that's short of the minimum has a top-up too, just before the extras.
  spec metered_count = kinds_used(ride.day) + kinds_used(ride.night)
  spec extras_at = 1 + metered_count + if shortfall(ride) > 0 { 1 } else { 0 }
  claim result.size == extras_at + ride.extras.size and result[0].service is :flag_fall
  claim if shortfall(ride) > 0 { result[extras_at - 1].service is :minimum_top_up }
  claim every at, extra in ride.extras {
    result[extras_at + at] == Item { service: :extra(extra.name), rupees: extra.rupees }
  }

  var listed: List<Item> = [Item { service: :flag_fall, rupees: ride.tariff.flag_fall }]
  listed.append(metered_items(:day, ride.day, ride.tariff.day_rates, ride.calibration))
  listed.append(metered_items(:night, ride.night, ride.tariff.night_rates(), ride.calibration))
  top_up = ride.top_up()
  if top_up > 0 {
    listed.push(Item { service: :minimum_top_up, rupees: top_up })
  }

  listed.append(ride.extras.map(extra => Item {
    service: :extra(extra.name),
    rupees: extra.rupees,
  }))

  listed
}

// Distance or time is left out if no second was charged that way.
fn metered_items(
  period: Period,
  used: Usage,
  rates: Rates,
  calibration: Calibration,
) -> List<Item> {
  var listed = List<Item>()
  if used.fast_seconds > 0 {
    listed.push(Item {
      service: :distance(period, used.meters(calibration), rates.per_km),
      rupees: used.distance_charge(rates, calibration),
    })
  }

  if used.slow_seconds > 0 {
    listed.push(Item {
      service: :time(period, used.slow_seconds, rates.per_minute),
      rupees: used.time_charge(rates),
    })
  }

  listed
}

// ## What the claims mean

// An item shows the ride's own count and the tariff's rate, and costs their product, rounded down.
spec fn is_owed(item: Item, ride: Ride) -> Bool {
  match item.service {
    :flag_fall => item.rupees == ride.tariff.flag_fall
    :distance(period, meters, per_km) => {
      used = usage_in(period, ride)
      used.fast_seconds > 0
        and per_km == rates_in(period, ride.tariff).per_km
        and meters == used.pulses * 1_000 / ride.calibration
        and item.rupees == used.pulses * per_km.units / (100 * ride.calibration)
    }
    :time(period, seconds, per_minute) => seconds > 0
      and per_minute == rates_in(period, ride.tariff).per_minute
      and seconds == usage_in(period, ride).slow_seconds
      and item.rupees == seconds * per_minute.units / (100 * 60)
    :minimum_top_up => item.rupees > 0 and item.rupees == shortfall(ride)
    :extra(name) => ride.extras.any(extra => extra.name == name and extra.rupees == item.rupees)
  }
}

spec fn shortfall(ride: Ride) -> Int { ride.tariff.minimum - ride.metered_fare() }

spec fn usage_in(period: Period, ride: Ride) -> Usage {
  if period is :night { ride.night } else { ride.day }
}

spec fn rates_in(period: Period, prices: Tariff) -> Rates {
  if period is :night and prices.night is some(night) { night.rates } else { prices.day_rates }
}

// The two kinds are distance and time.
spec fn kinds_used(used: Usage) -> Int { min(used.fast_seconds, 1) + min(used.slow_seconds, 1) }
