expect degrees(190) == degrees(-170)
expect turn(degrees(170), degrees(-170)) == degrees(20)
expect blend(degrees(0), 3, degrees(40), 1) == degrees(10)
expect blend(degrees(170), 1, degrees(-170), 1) == degrees(180)
expect approach(degrees(170), degrees(-150), 2) == degrees(-170)
expect approach(1, 0, 48) == 0
expect to_degrees(-456) == -46

test "an angle comes back from radians as it was" (angle: Angle) {
  expect from_radians(to_radians(angle)) == angle
}
