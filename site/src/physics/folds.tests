import vectors { vec3 }
import ./form { turn_by, turned }

fn even_ring() -> List<Point> {
  List.filled_by(columns, column => turned(vec3(0.0, 0.0, 0.5), turn_by(tau * F64(column) / 96.0)))
}

test "an even ring is left alone" {
  var ring = even_ring()
  spread_out(edit ring)
  expect ring == even_ring()
}

test "knots that have passed each other are put back in order" {
  var ring = even_ring()
  ring.swap(95, 0)
  for _ in 0..100 { spread_out(edit ring) }
  expect ring[95].x < ring[0].x
}
