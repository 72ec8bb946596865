// Which way each of the three panes faces. Directions here are in grid space.

import vectors { vec2, vec3 }
import ./space { Axis, Vec2, Vec3, x_y_z }

// Untilted, `top` looks down the world's z, `front` looks toward +y, and `side` looks toward -x.
pub type Pane = top | front | side

// A pane's directions. `ahead` points into the screen, and is the normal of the pane's plane.
internal data Basis { right: Vec3, down: Vec3, ahead: Vec3 }

internal fn Basis.project(self, v: Vec3) -> Vec2 { vec2(v.dot(@right), v.dot(@down)) }

internal fn Basis.lift(self, v: Vec2) -> Vec3 { @right * v.x + @down * v.y }

internal type Frame { top: Basis, front: Basis, side: Basis }

internal fn Frame.basis(self, pane: Pane) -> Basis {
  match pane {
    :top => @top
    :front => @front
    :side => @side
  }
}

// Returns the frame that's square to a grid with these axes, and as near to the world's as can be.
internal fn Frame.untilted(axes: [Vec3; 3]) -> Frame {
  [for_x, for_y, for_z] = nearest_grid_axes(axes)
  x = signed(for_x, axes[for_x].x)
  y = signed(for_y, axes[for_y].y)
  z = signed(for_z, axes[for_z].z)

  Frame {
    top: Basis { right: x, down: -y, ahead: -z },
    front: Basis { right: x, down: -z, ahead: y },
    side: Basis { right: y, down: -z, ahead: -x },
  }
}

fn signed(axis: Axis, sign: F64) -> Vec3 {
  if sign < 0.0 { -x_y_z[axis] } else { x_y_z[axis] }
}

// Pairs each world axis with a grid axis. They're chosen together, since in a grid that's turned by
// 45 degrees two world axes could each pick the same one.
fn nearest_grid_axes(axes: [Vec3; 3]) -> [Axis; 3] {
  orders: [[Axis; 3]; 6] = [[0, 1, 2], [0, 2, 1], [1, 0, 2], [1, 2, 0], [2, 0, 1], [2, 1, 0]]
  orders.max_by(order => axes[order[0]].x.abs() + axes[order[1]].y.abs() + axes[order[2]].z.abs())
    else panic("there are six orders")
}
