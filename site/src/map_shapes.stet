// The shapes on the map, as SVG paths. Only the places' positions mean anything to the rules.
import ../../share/holdings { Holding }
import ../../share/terrain { Place, Stretch }

// The boundaries meet at places, so that each stretch is drawn wholly on its own holding.
pub table boundary(holding: Holding) -> Str {
  :low_garth   => "M0 330 L120 350 200 450 300 500 440 515 520 630 505 700 0 700Z"
  :birkrigg    => "M120 350 L215 272 330 310 415 390 540 380 440 515 300 500 200 450Z"
  :tarn_house  => "M0 0 L490 0 510 110 405 215 330 310 215 272 120 350 0 330Z"
  :high_intake => "M330 310 L405 215 510 110 615 245 740 270 655 410 540 380 415 390Z"
  :ravenscar   => "M490 0 L1000 0 1000 495 910 470 800 425 740 270 615 245 510 110Z"
  :kiln_farm   => "M540 380 L655 410 740 270 800 425 910 470 1000 495 1000 700 505 700 520 630 440 515Z"
}

pub table label_position(holding: Holding) -> (Int, Int) {
  :low_garth   => (300, 682)
  :birkrigg    => (215, 405)
  :tarn_house  => (130, 50)
  :high_intake => (440, 275)
  :ravenscar   => (720, 50)
  :kiln_farm   => (700, 640)
}

pub const beck = "M190 150 C215 230 262 262 268 340 S262 460 300 500 S340 610 420 622 S500 620 520 630 S590 680 640 700"

pub const trees: [(Int, Int)] = [
  (175, 362), (222, 300), (236, 362), (290, 372), (238, 446), (278, 440), (356, 376), (352, 428),
  (392, 414), (414, 486), (452, 462), (446, 404),
]

// A shallow S, whose middle is halfway between the stretch's ends.
pub fn trail(stretch: Stretch) -> Text {
  (a, b) = (stretch.a, stretch.b)
  (dx, dy) = (b.x - a.x, b.y - a.y)
  first = "{a.x + dx / 3 - dy / 9} {a.y + dy / 3 + dx / 9}"
  second = "{b.x - dx / 3 + dy / 9} {b.y - dy / 3 - dx / 9}"
  "M{a.x} {a.y} C{first} {second} {b.x} {b.y}"
}

pub fn middle(stretch: Stretch) -> (Int, Int) {
  ((stretch.a.x + stretch.b.x) / 2, (stretch.a.y + stretch.b.y) / 2)
}

// A wobbly ring around the summit. Ring 0 is the highest.
pub fn contour(ring: Int) -> Text {
  (summit, step) = (Place.great_skel, F64(ring))
  points = List.filled_by(120, i => {
    angle = F64(i) * 6.28319 / 120.0
    wobble = 1.0 + 0.08 * (3.0 * angle + 0.3 * step).sin() + 0.04 * (7.0 * angle - 0.4 * step).sin()
    x = F64(summit.x) + (40.0 + 56.0 * step) * wobble * angle.cos()
    y = F64(summit.y) + (24.0 + 38.0 * step) * wobble * angle.sin()
    "{x.to_fixed(1)} {y.to_fixed(1)}"
  })

  "M{points.join(" ")}Z"
}
