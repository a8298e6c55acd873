fn sees(camera: Camera, x: F64, y: F64, z: F64) -> Bool {
  (camera.see(vec3(1.0, 2.0, 3.0)) - vec3(x, y, z)).length() < 1e-9
}

expect sees(from_top, 1.0, 3.0, 2.0)
expect sees(from_side, 1.0, -2.0, 3.0)
expect sees(Camera { yaw: 90.0, pitch: 0.0 }, 3.0, -2.0, -1.0)

test "from the corner, an offset never looks like a straight pipe" (offset: Offset) {
  across = vec3(0.0, F64(offset.upward()), F64(offset.rightward())).normalize() else return
  camera = from_corner(offset)
  expect camera.see(across).xy().cross(camera.see(vec3(1.0, 0.0, 0.0)).xy()).abs() > 0.4
}
