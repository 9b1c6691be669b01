// How measurements are written.
import ./rules/geometry { centimeter, meter }

pub fn meters(length: Int) -> Text {
  tenths = (length + meter / 20) / (meter / 10)
  "{tenths / 10}.{tenths % 10} m"
}

pub fn exact_meters(length: Int) -> Text {
  centimeters = (length + centimeter / 2) / centimeter
  "{centimeters / 100}.{(centimeters % 100).zero_pad(2)} m"
}

expect exact_meters(150_451) == "15.05 m"
expect meters(0) == "0.0 m" and meters(149_499) == "14.9 m" and meters(149_500) == "15.0 m"

test "a length is written to the nearest tenth of a meter, or hundredth" (length: u32) {
  // The nudge makes a half round up.
  exact = (F64(length) + 0.01) / 10_000.0
  expect meters(length) == "{exact.to_fixed(1)} m"
  expect exact_meters(length) == "{exact.to_fixed(2)} m"
}
