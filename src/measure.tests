expect parse("140cm") == 1_400_000
expect parse("1.5 m") == 1_500_000
expect parse("900mm") == 900_000
expect parse("0.625in") == 15_875
expect parse("20m") == 20_000_000
expect parse(each("140", "cm", "3ft", "20.001m", "-21m", "1e300mm", "nanmm", "infm")) is none

expect rows_across(1_117_600) == 1117

expect length_to_buy(1) == "0.1 m (1/8 yd)"
expect length_to_buy(914) == "1.0 m (1 yd)"
expect length_to_buy(915) == "1.0 m (1 1/8 yd)"
expect length_to_buy(2286) == "2.3 m (2 1/2 yd)"
expect length_to_buy(2500) == "2.5 m (2 3/4 yd)"
expect length_to_buy(2501) == "2.6 m (2 3/4 yd)"

expect in_millimeters(15_875) == "15.875"
expect in_millimeters(-1) == "-0.001"
expect in_millimeters(1_400_000) == "1400"

test "a length is written as a float would be" (micrometers: i32) {
  for each in [Int(micrometers), Int(micrometers) % 2000, Int(micrometers) / 10 * 10] {
    expect in_millimeters(each) == "{F64(each) / 1000.0}"
  }
}
