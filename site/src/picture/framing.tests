import vectors { vec3 }

test "the form and the widest skirt fit their lane, on any screen and from any seat" {
  (width, height) = each((1000.0, 500.0), (360.0, 300.0), (600.0, 900.0))
  reach = each(0.3, 1.06)
  framing = Framing { width, height, lanes: 2, reach, tilt: each(0.0, 0.3, 0.7, 1.5) }
  (x, y) = framing.origin(1)
  form = [vec3(0.0, 0.54, 0.0), vec3(0.0, -1.12, 0.3)]
  for point in form[..]
      + [vec3(reach, 0.0, 0.0), vec3(-reach, 0.0, -reach), vec3(0.0, -0.3, reach)] {
    seen = framing.camera().project(point)
    expect width / 2.0 < x + seen.x < width and 0.0 < y + seen.y < height
  }
}
