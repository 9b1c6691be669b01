// How measurements are written.
import ./rules/geometry { meter }

pub fn meters(length: Int) -> Text {
  tenths = (length + meter / 20) / (meter / 10)
  "{tenths / 10}.{tenths % 10} m"
}

expect meters(0) == "0.0 m" and meters(149_499) == "14.9 m" and meters(149_500) == "15.0 m"
