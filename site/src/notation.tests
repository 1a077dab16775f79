import ./helpers/pieces { piece_from }
import ./pattern { Pattern }

test "a piece reads back as it was written" (
  pattern: Pattern,
  stops: List<Stop>,
  settings: Settings,
) {
  piece = piece_from(pattern, stops, settings)
  expect read(write(piece)) == piece
}

test "a link that has been sent keeps its meaning" {
  piece = read("14.8_NhLd_rain_glacial_120_16") else panic("it wasn't read")
  expect piece.pattern == [0, 3, none, 7]
  expect piece.stops.map(stop => stop.lingers) == [true, false, true, false]
  expect piece.stops.map(stop => stop.tune) == [none, :high, :low, :doubled]
  expect piece.settings == Settings { scale: :rain, drift: :glacial, tempo: 120, linger_loops: 16 }
  expect piece.stops.all(stop => not stop.is_skipped and stop.own_loops is none)
}

test "so does one with skips, own lengths and an ending" {
  piece = read("end_14.8_N16h3-Ld-_rain_glacial_120_16") else panic("it wasn't read")
  expect piece.stops.map(stop => stop.is_skipped) == [false, true, false, true]
  expect piece.stops.map(stop => stop.own_loops) == [16, 3, none, none]
  expect piece.settings.ending == :end_at_unison
  expect piece.stops.map(stop => stop.tune) == [none, :high, :low, :doubled]
}

test "a damaged line is refused" {
  expect read(
    each(
      "",
      "14.8_NhLd_rain_glacial_120",
      "14.8_NhL_rain_glacial_120_16",
      "14.8_NhLdn_rain_glacial_120_16",
      "14.8_NhLx_rain_glacial_120_16",
      "14.8_Nhé_rain_glacial_120_16",
      "14.8_N-hLd_rain_glacial_120_16",
      "14.8_-NhLd_rain_glacial_120_16",
      "14.8_Nh--Ld_rain_glacial_120_16",
      "14.8_N2hLd_rain_glacial_120_16",
      "14.8_N17hLd_rain_glacial_120_16",
      "14.8_Nh-5Ld_rain_glacial_120_16",
      "14.8_5NhLd_rain_glacial_120_16",
      "end_14.8_NhLd_rain_glacial_120",
      "14.9_NhLd_rain_glacial_120_16",
      "14.8_NhLd_snow_glacial_120_16",
      "14.8_NhLd_rain_glacial_0_16",
      "14.8_NhLd_rain_glacial_120_17",
    )
  ) is none
}
