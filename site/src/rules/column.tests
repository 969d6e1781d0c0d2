expect y_at(0) == 0.0 and y_at(25) == 300.0 and y_at(250) == 2700.0 and y_at(7000) == 12000.0
expect depth_at(-40.0) == 0 and depth_at(7500.0) == 1250 and depth_at(99999.0) == 7000
expect band_at(49) == 0 and band_at(50) == 1 and band_at(7000) == 19
expect zone_at(199) == :sunlit and zone_at(200) == :twilight and zone_at(7000) == :trench
expect depth_text(1250) == "1,250 m"

test "every depth reads back from the place where it's drawn" {
  for depth in 0..=floor_depth { expect depth_at(y_at(depth)) == depth }
}
