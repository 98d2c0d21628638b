import vectors { vec3 }

test "things shrink toward the horizon, and fade into the haze" {
  light = Light.at(:sunset)
  camera = Camera { size: vec2(800.0, 600.0), eye: vec3(0.0, 21.0, 100.0), light }
  expect (camera.pixel_of(vec3(10.0, 11.0, 151.0)) - vec2(500.0, 298.0)).length() < 0.001
  expect (camera.pixel_of(vec3(10.0, 11.0, 202.0)) - vec2(450.0, 248.0)).length() < 0.001
  expect camera.shade(vec3(255.0, 255.0, 255.0), 100.0) == css(light.daylight)
  expect camera.shade(vec3(255.0, 0.0, 0.0), 100.0 + visibility) == css(light.haze)
}
