test "a value that's malformed or out of range is refused" {
  line = each(
    "OPEN -ridge",
    "PARCEL oak leased 0,0 9,0 0,9",
    "PARCEL oak signed 0,0 9,0 0,9 /",
    "PARCEL oak signed 0,0 9,0 0,10000001",
    "PRICE",
    "PRICE oak -1",
    "PRICE oak 4.5",
    "PRICE oak 1000000001",
    "PRICE oak 4 5",
    "HOMES 1.5,2",
    "HOMES 1,2,3",
    "CLEARANCES 400 0 300",
    "CLEARANCES 400 100",
    "TURBINE 0 3:0:0.8 9:100:0.8",
    "TURBINE 90 3:0 9:100",
    "TURBINE 90 3:0:0.8 9:100:1.001",
    "TURBINE 90 3:-1:0.8 9:100:0.8",
    "WIND 360 30 8:100",
    "WIND 0 30 8:-1",
    "WIND 0 30 8.125:100",
    "WIND 0 30 nan:100",
    "CAP -1",
    "CAP 501",
    "CAP 99999999999999999999",
    "GRID 0",
    "DECAY 0",
    "ESTIMATE oak 0,0",
  )
  expect parse(line) fails Refusal { reason: :bad, .. }
}

test "extra spaces are ignored" { expect parse("  CAP \t 7 ") is :change(:set_cap(7)) }
