// A ride's fare, item by item.
import ./ride { ExtraName, Ride }
import ./tariff { Rate, Rates }
import ./usage { Usage }
import ./wheel { Calibration }

pub type Period = day | night

pub type Service =
  | flag_fall
  | distance(period: Period, meters: Int, per_km: Rate)
  | time(period: Period, seconds: Int, per_minute: Rate)
  | extra(name: ExtraName)

pub data Item { service: Service, rupees: Int }

pub fn items(ride: Ride) -> List<Item> {
  // The items add up to the fare, and none of them takes anything off it.
  claim result.sum(item => item.rupees) == ride.fare()
  claim every item in result { item.rupees >= 0 }

  var listed: List<Item> = [Item { service: :flag_fall, rupees: ride.tariff.flag_fall }]
  listed.append(metered_items(:day, ride.day, ride.tariff.day_rates, ride.calibration))
  listed.append(metered_items(:night, ride.night, ride.tariff.night_rates(), ride.calibration))
  listed.append(ride.extras.map(extra => Item {
    service: :extra(extra.name),
    rupees: extra.rupees,
  }))

  listed
}

// Distance or time is left out if no second was charged that way.
fn metered_items(
  period: Period,
  used: Usage,
  rates: Rates,
  calibration: Calibration,
) -> List<Item> {
  var listed = List<Item>()
  if used.fast_seconds > 0 {
    listed.push(Item {
      service: :distance(period, used.meters(calibration), rates.per_km),
      rupees: used.distance_charge(rates, calibration),
    })
  }

  if used.slow_seconds > 0 {
    listed.push(Item {
      service: :time(period, used.slow_seconds, rates.per_minute),
      rupees: used.time_charge(rates),
    })
  }

  listed
}
