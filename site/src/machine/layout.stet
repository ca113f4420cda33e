// Where things are on the playfield, which is 400 units wide and 800 long.
import ../rules/switches { Switch }

pub data Point { x: F64, y: F64 }

pub fn Point.new(x: F64, y: F64) -> Point { Point { x, y } }

pub fn Point.toward(self, other: Point, share: F64) -> Point {
  Point(@x + (other.x - @x) * share, @y + (other.y - @y) * share)
}

pub table place(switch: Switch) -> Point {
  :shooter          => Point(377, 730)
  :outhole          => Point(186, 768)
  :left_outlane     => Point(25, 630)
  :left_inlane      => Point(60, 588)
  :right_inlane     => Point(312, 588)
  :right_outlane    => Point(346, 630)
  :shooter_gate     => Point(336, 88)
  :left_sling       => Point(104, 622)
  :right_sling      => Point(268, 622)
  :left_bumper      => Point(150, 188)
  :right_bumper     => Point(222, 188)
  :low_bumper       => Point(186, 252)
  :scoop            => Point(186, 420)
  :popper           => Point(262, 492)
  :lane_a           => Point(142, 112)
  :lane_b           => Point(186, 112)
  :lane_c           => Point(230, 112)
  :left_target      => Point(146, 346)
  :center_target    => Point(186, 336)
  :right_target     => Point(226, 346)
  :orbit_entry      => Point(26, 360)
  :left_ramp_entry  => Point(110, 410)
  :left_ramp_top    => Point(80, 214)
  :left_ramp_exit   => Point(60, 480)
  :right_ramp_entry => Point(262, 410)
  :right_ramp_top   => Point(292, 214)
  :orbit_top        => Point(130, 42)
  :orbit_exit       => Point(346, 360)
}

// A cubic Bézier curve.
pub data Curve { start: Point, pulls: (Point, Point), end: Point }

// The point that's this share of the way along.
pub fn Curve.at(self, share: F64) -> Point {
  middle = @pulls.0.toward(@pulls.1, share)
  early = @start.toward(@pulls.0, share).toward(middle, share)
  late = middle.toward(@pulls.1.toward(@end, share), share)
  early.toward(late, share)
}

pub fn Curve.svg(self) -> Text {
  "M{@start.x} {@start.y} C{@pulls.0.x} {@pulls.0.y} {@pulls.1.x} {@pulls.1.y} {@end.x} {@end.y}"
}

table bend(from: Switch, to: Switch) -> (Point, Point)? {
  :shooter          | _           => (Point(377, 200), Point(390, 150))
  :shooter_gate     | _           => (Point(280, 20), Point(place(to).x, 40))
  :orbit_entry      | _           => (Point(22, 200), Point(16, 96))
  :orbit_top        | :orbit_exit => (Point(372, -20), Point(346, 220))
  :orbit_top        | _           => (Point(place(to).x, 30), Point(place(to).x, 70))
  :left_ramp_entry  | _           => (Point(100, 330), Point(114, 214))
  :left_ramp_top    | _           => (Point(50, 214), Point(60, 320))
  :right_ramp_entry | _           => (Point(272, 330), Point(258, 214))
  :right_ramp_top   | _           => (Point(324, 214), Point(312, 340))
  :scoop            | _           => (Point(186, 470), Point(210, 492))
  :left_outlane     | _           => (Point(25, 700), Point(25, 670))
  :right_outlane    | _           => (Point(346, 700), Point(346, 670))
  _                 | _           => none
}

pub fn line(start: Point, end: Point) -> Curve {
  Curve { start, pulls: (start.toward(end, 0.25), start.toward(end, 0.75)), end }
}

// This bows to one side, so that a way there and a way back don't cover each other.
pub fn arc(start: Point, end: Point) -> Curve {
  middle = start.toward(end, 0.5)
  pull = Point(middle.x + (end.y - start.y) / 8.0, middle.y - (end.x - start.x) / 8.0)
  Curve { start, pulls: (pull, pull), end }
}

// The lane, ramp or subway that runs from one switch to the other.
pub fn guide(from: Switch, to: Switch) -> Curve {
  pulls = bend(from, to) else return line(place(from), place(to))
  Curve { start: place(from), pulls, end: place(to) }
}

test "no switch's lamp covers another's" {
  for a in Switch.all {
    for b in Switch.all {
      expect a == b or (place(a).x - place(b).x).hypot(place(a).y - place(b).y) >= 40.0
    }
  }
}
