import vectors { vec3 }

// Shows each pixel's red as a digit.
fn Raster.digits(self) -> List<Text> {
  List.filled_by(@sprite.height, line => {
    List
      .filled_by(@sprite.width, column => {
        at = 4 * (line * @sprite.width + column)
        if @sprite.bytes[at + 3] == 0 { "." } else { "{@sprite.bytes[at]}" }
      })
      .join("")
  })
}

// Eight texels round, each as red as `red` says for its number.
fn reds(red: fn(F64) -> F64?) -> Texture {
  var texture = Texture(0.0, 8)
  texture.extend(0.01, 1, (across, _) => red(8.0 * across).map(amount => vec3(amount, 0.0, 0.0)))
  texture
}

fn corner(x: F64, y: F64, nearness: F64 = 0.0) -> Sample {
  Sample { x, y, nearness, around: x / 8.0 }
}

test "a triangle covers the pixels whose middles are in it, whichever way round it goes" {
  var raster = Raster(2, -1, 4, 3)
  (b, c) = each((corner(6.2, -1.0), corner(2.0, 3.2)), (corner(2.0, 3.2), corner(6.2, -1.0)))
  raster.fill(corner(2.0, -1.0), b, c, reds(texel => texel))
  expect raster.digits() == ["2345", "234.", "23.."]
}

test "where two triangles cross, the nearer part of each shows" {
  var raster = Raster(0, 0, 4, 1)
  raster.fill(corner(-9.0, 0.0), corner(9.0, 0.0), corner(0.0, 9.0), reds(_ => 1.0))
  raster.fill(
    corner(-9.0, 0.0, -11.0),
    corner(9.0, 0.0, 7.0),
    corner(0.0, 9.0, -2.0),
    reds(_ => 2.0),
  )
  expect raster.digits() == ["1122"]
}

test "what's behind a hole shows through it" {
  var raster = Raster(0, 0, 4, 1)
  holed = reds(texel => if texel < 1.0 { none } else { 2.0 })
  raster.fill(corner(-9.0, 0.0, 1.0), corner(9.0, 0.0, 1.0), corner(0.0, 9.0, 1.0), holed)
  raster.fill(corner(-9.0, 0.0), corner(9.0, 0.0), corner(0.0, 9.0), reds(_ => 1.0))
  expect raster.digits() == ["1222"]
}
