import ./helpers { TestMeter }

test "any tariff that the meter shows can be loaded again" (tariff: Tariff) {
  var meter = TestMeter()
  expect meter.send("TARIFF {tariff_fields(tariff)}") == "OK"
  expect meter.state.tariff == tariff
}
