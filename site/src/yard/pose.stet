// The poses of a figure that stands at the origin and faces the screen. Each half of the body is
// described as if it were the right half, and the left one is mirrored when it's drawn.
import ../rules/bar { Reply }

pub data Point { x: F64, y: F64 }

fn point(x: F64, y: F64) -> Point { Point { x, y } }

pub data Half {
  elbow: Point = point(50.0, -122.0),
  hand: Point = point(42.0, -90.0),
  knee: Point = point(19.0, -58.0),
  boot_angle: F64 = 0.0,
}

pub data Pose {
  left: Half = Half {},
  right: Half = Half {},
  chest: Point = point(0.0, -142.0),
  head_angle: F64 = 0.0,
}

pub type Stance = standing | waving | gesturing(Reply) | pleased | startled | shrugging

fn arm(elbow: Point, hand: Point) -> Half { Half { elbow, hand } }

const on_hip = arm(point(80.0, -122.0), point(29.0, -102.0))
const raised = arm(point(64.0, -148.0), point(62.0, -196.0))
const thumb_up = arm(point(62.0, -102.0), point(68.0, -148.0))
const crossed = arm(point(64.0, -72.0), point(-30.0, -142.0))
const on_chin = arm(point(62.0, -96.0), point(12.0, -150.0))
const pointing_back = arm(point(54.0, -128.0), point(86.0, -156.0))
const palm_up = arm(point(46.0, -104.0), point(78.0, -152.0))

pub fn Stance.pose(self) -> Pose {
  match self {
    :standing => Pose {}
    :waving => Pose { left: on_hip, right: raised, head_angle: -5.0 }
    :gesturing(:agree) => Pose { left: thumb_up, right: thumb_up }
    :gesturing(:object) => Pose { left: crossed, right: crossed, head_angle: 6.0 }
    :gesturing(:ask) => Pose { left: pointing_back, right: on_chin, head_angle: -10.0 }
    :pleased => Pose { left: on_hip, right: on_hip }
    :startled => Pose { left: raised, right: raised, chest: point(-7.0, -145.0), head_angle: -8.0 }
    :shrugging => Pose {
      left: palm_up,
      right: palm_up,
      chest: point(0.0, -147.0),
      head_angle: 16.0,
    }
  }
}

// The figure stoops, and lifts one boot to meet its hand.
pub fn slapping(is_right: Bool) -> Pose {
  striking = Half {
    elbow: point(92.0, -116.0),
    hand: point(62.0, -62.0),
    knee: point(54.0, -84.0),
    boot_angle: 16.0,
  }

  wound_up = arm(point(48.0, -122.0), point(58.0, -164.0))
  if is_right {
    Pose { left: wound_up, right: striking, chest: point(15.0, -130.0), head_angle: 12.0 }
  } else {
    Pose { left: striking, right: wound_up, chest: point(-15.0, -130.0), head_angle: -12.0 }
  }
}

fn mix(from: F64, to: F64, share: F64) -> F64 { from + (to - from) * share }

fn Point.toward(self, other: Point, share: F64) -> Point {
  point(mix(@x, other.x, share), mix(@y, other.y, share))
}

fn Half.toward(self, other: Half, share: F64) -> Half {
  Half {
    elbow: @elbow.toward(other.elbow, share),
    hand: @hand.toward(other.hand, share),
    knee: @knee.toward(other.knee, share),
    boot_angle: mix(@boot_angle, other.boot_angle, share),
  }
}

pub fn Pose.toward(self, other: Pose, share: F64) -> Pose {
  Pose {
    left: @left.toward(other.left, share),
    right: @right.toward(other.right, share),
    chest: @chest.toward(other.chest, share),
    head_angle: mix(@head_angle, other.head_angle, share),
  }
}
