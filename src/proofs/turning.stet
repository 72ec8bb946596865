// Why a turn about a pane's normal keeps lengths and angles, to within rounding.

part of frame

// The signed size of the box that a basis spans.
spec fn Basis.box(self) -> F64 { @right.dot(@down.cross(@ahead)) }

spec fn Basis.is_short(self) -> Bool { is_short(@right) and is_short(@down) and is_short(@ahead) }

proof fn box_is_not_flat(basis: Basis) {
  require basis.is_orthonormal(), basis.is_short()
  claim 0.9 <= basis.box().abs() <= 7.0

  // Its square is the determinant of the dot products.
  spec (r, d, a) = (basis.right, basis.down, basis.ahead)
  spec gram = r.dot(r) * d.dot(d) * a.dot(a)
    + 2.0 * d.dot(r) * d.dot(a) * r.dot(a)
    - r.dot(r) * d.dot(a) * d.dot(a)
    - d.dot(d) * r.dot(a) * r.dot(a)
    - a.dot(a) * d.dot(r) * d.dot(r)
  prove (basis.box() * basis.box() - gram).abs() <= 1e-9
  prove gram >= 0.99
}

// By Cramer's rule, what has next to no part along any of a basis's directions is next to nothing.
proof fn nothing_is_left(basis: Basis, rest: Vec3) {
  spec (r, d, a) = (basis.right, basis.down, basis.ahead)

  require basis.is_short(), 0.9 <= basis.box().abs() <= 7.0
  require rest.x.abs() <= 11.0, rest.y.abs() <= 11.0, rest.z.abs() <= 11.0
  require rest.dot(r).abs() <= 7e-12, rest.dot(d).abs() <= 7e-12, rest.dot(a).abs() <= 7e-12

  claim rest.x.abs() <= 6e-11
  claim rest.y.abs() <= 6e-11
  claim rest.z.abs() <= 6e-11

  spec solved = d.cross(a) * rest.dot(r) + a.cross(r) * rest.dot(d) + r.cross(d) * rest.dot(a)
  cramers_rule(basis, rest)

  // Each part of `rest` is that of `solved`, which is tiny, divided by the box, which isn't.
  factor_is_small(rest.x, basis.box(), solved.x)
  factor_is_small(rest.y, basis.box(), solved.y)
  factor_is_small(rest.z, basis.box(), solved.z)
}

proof fn cramers_rule(basis: Basis, v: Vec3) {
  require basis.is_short(), v.x.abs() <= 11.0, v.y.abs() <= 11.0, v.z.abs() <= 11.0

  spec (r, d, a) = (basis.right, basis.down, basis.ahead)
  spec solved = d.cross(a) * v.dot(r) + a.cross(r) * v.dot(d) + r.cross(d) * v.dot(a)
  claim (v.x * basis.box() - solved.x).abs() <= 5e-12
  claim (v.y * basis.box() - solved.y).abs() <= 5e-12
  claim (v.z * basis.box() - solved.z).abs() <= 5e-12
}

proof fn factor_is_small(factor: F64, box: F64, product: F64) {
  require factor.abs() <= 11.0, 0.9 <= box.abs() <= 7.0, product.abs() <= 4.5e-11
  require (factor * box - product).abs() <= 5e-12
  claim factor.abs() <= 6e-11
}

spec fn Basis.parts(self, v: Vec3) -> Vec3 { vec3(v.dot(@right), v.dot(@down), v.dot(@ahead)) }

spec fn Basis.joined(self, parts: Vec3) -> Vec3 {
  @right * parts.x + @down * parts.y + @ahead * parts.z
}

// Taking two directions apart along a basis keeps the angle between them.
proof fn parts_keep_angles(basis: Basis, u: Vec3, v: Vec3) {
  require basis.is_orthonormal(), is_unit(u), is_unit(v)
  claim basis.parts(u).dot(basis.parts(v)).is_near(u.dot(v), 2e-10)

  prove is_short(basis.right) and is_short(basis.down) and is_short(basis.ahead)
  prove is_short(u) and is_short(v)

  spec parts = basis.parts(u)
  spec rest = u - basis.joined(parts)
  rest_has_no_parts(basis, u)
  box_is_not_flat(basis)
  nothing_is_left(basis, rest)
  rest_is_the_difference(basis, u, v)
  difference_is_small(u.dot(v), parts.dot(basis.parts(v)), rest, v)
}

proof fn rest_has_no_parts(basis: Basis, v: Vec3) {
  require basis.is_orthonormal(), basis.is_short(), is_short(v)

  spec rest = v - basis.joined(basis.parts(v))
  claim rest.dot(basis.right).abs() <= 7e-12
  claim rest.dot(basis.down).abs() <= 7e-12
  claim rest.dot(basis.ahead).abs() <= 7e-12

  join_has_its_parts(basis, basis.parts(v))
}

proof fn join_has_its_parts(basis: Basis, parts: Vec3) {
  require basis.is_orthonormal(), basis.is_short()
  require parts.x.abs() <= 3.1, parts.y.abs() <= 3.1, parts.z.abs() <= 3.1
  claim basis.joined(parts).dot(basis.right).is_near(parts.x, 6.5e-12)
  claim basis.joined(parts).dot(basis.down).is_near(parts.y, 6.5e-12)
  claim basis.joined(parts).dot(basis.ahead).is_near(parts.z, 6.5e-12)
}

proof fn rest_is_the_difference(basis: Basis, u: Vec3, v: Vec3) {
  require basis.is_short(), is_short(u), is_short(v)

  spec rest = u - basis.joined(basis.parts(u))
  claim (basis.parts(u).dot(basis.parts(v)) - u.dot(v) + rest.dot(v)).abs() <= 5e-12
}

proof fn difference_is_small(before: F64, after: F64, rest: Vec3, v: Vec3) {
  require before.abs() <= 4.0, after.abs() <= 30.0, is_short(v)
  require rest.x.abs() <= 6e-11, rest.y.abs() <= 6e-11, rest.z.abs() <= 6e-11
  require (after - before + rest.dot(v)).abs() <= 5e-12
  claim after.is_near(before, 2e-10)
}

// So does putting them together again.
proof fn joining_keeps_angles(basis: Basis, p: Vec3, q: Vec3) {
  require basis.is_orthonormal(), is_short(p), is_short(q)
  claim basis.joined(p).dot(basis.joined(q)).is_near(p.dot(q), 1e-11)
  claim basis.joined(p).dot(basis.ahead).is_near(p.z, 1e-11)

  prove is_short(basis.right) and is_short(basis.down) and is_short(basis.ahead)
}

spec fn spun(parts: Vec3, turn: Vec2) -> Vec3 { Vec3.of(parts.xy().rotate(turn), parts.z) }

proof fn spinning_keeps_angles(p: Vec3, q: Vec3, turn: Vec2) {
  require is_nearly_unit(p), is_nearly_unit(q), is_turn(turn)
  claim spun(p, turn).dot(spun(q, turn)).is_near(p.dot(q), 1e-11)

  prove is_short(p) and is_short(q) and turn.x.abs() <= 1.01 and turn.y.abs() <= 1.01
}

proof fn turning_keeps_angles(basis: Basis, u: Vec3, v: Vec3, turn: Vec2) {
  require basis.is_orthonormal(), is_unit(u), is_unit(v), is_turn(turn)
  claim basis.turned(u, turn).dot(basis.turned(v, turn)).is_near(u.dot(v), 1e-9)
  claim basis.turned(u, turn).dot(basis.ahead).is_near(u.dot(basis.ahead), 1e-11)

  spec (p, q) = (basis.parts(u), basis.parts(v))
  prove is_short(u) and is_short(v)
  prove is_short(basis.right) and is_short(basis.down) and is_short(basis.ahead)
  parts_keep_angles(basis, u, u)
  parts_keep_angles(basis, v, v)
  parts_keep_angles(basis, u, v)
  prove is_nearly_unit(p) and is_nearly_unit(q)
  spinning_keeps_angles(p, p, turn)
  spinning_keeps_angles(q, q, turn)
  spinning_keeps_angles(p, q, turn)
  prove is_nearly_unit(spun(p, turn)) and is_nearly_unit(spun(q, turn))
  prove is_short(spun(p, turn)) and is_short(spun(q, turn))
  joining_keeps_angles(basis, spun(p, turn), spun(q, turn))
  prove identical(basis.turned(u, turn), basis.joined(spun(p, turn)))
  prove identical(basis.turned(v, turn), basis.joined(spun(q, turn)))
  errors_add_up(
    u.dot(v),
    p.dot(q),
    spun(p, turn).dot(spun(q, turn)),
    basis.turned(u, turn).dot(basis.turned(v, turn)),
  )
}

proof fn errors_add_up(a: F64, b: F64, c: F64, d: F64) {
  require a.abs() <= 4.0, b.is_near(a, 2e-10), c.is_near(b, 1e-11), d.is_near(c, 1e-11)
  claim d.is_near(a, 1e-9)
}

// A unit vector stays nearly one, and nearly perpendicular to another that was so.
proof fn turning_keeps_orthonormal(basis: Basis, u: Vec3, v: Vec3, turn: Vec2) {
  require basis.is_orthonormal(), is_unit(u), is_unit(v), are_perpendicular(u, v), is_turn(turn)
  claim is_nearly_unit(basis.turned(u, turn))
  claim is_nearly_unit(basis.turned(v, turn))
  claim basis.turned(u, turn).dot(basis.turned(v, turn)).abs() <= 1e-8

  turning_keeps_angles(basis, u, u, turn)
  turning_keeps_angles(basis, v, v, turn)
  turning_keeps_angles(basis, u, v, turn)
}

// So does carrying directions from one basis's plane to the same places in another's.
proof fn swinging_keeps_angles(before: Basis, after: Basis, u: Vec3, v: Vec3) {
  require before.is_orthonormal(), after.is_orthonormal(), is_unit(u), is_unit(v)
  require are_perpendicular(u, before.ahead), are_perpendicular(v, before.ahead)

  spec (p, q) = (before.project(u), before.project(v))
  claim after.lift(p).dot(after.lift(q)).is_near(u.dot(v), 1e-9)
  claim after.lift(p).dot(after.ahead).abs() <= 1e-9

  prove is_short(u) and is_short(v) and before.is_short() and after.is_short()
  parts_keep_angles(before, u, u)
  parts_keep_angles(before, v, v)
  parts_keep_angles(before, u, v)
  prove is_nearly_unit(before.parts(u)) and is_nearly_unit(before.parts(v))
  prove is_short(before.parts(u)) and is_short(before.parts(v))
  prove p.dot(q).is_near(before.parts(u).dot(before.parts(v)), 1e-11)
  lifting_keeps_angles(after, p, q)
}

proof fn lifting_keeps_angles(basis: Basis, p: Vec2, q: Vec2) {
  require basis.is_orthonormal(), basis.is_short()
  require p.x.abs() <= 1.01, p.y.abs() <= 1.01, q.x.abs() <= 1.01, q.y.abs() <= 1.01
  claim basis.lift(p).dot(basis.lift(q)).is_near(p.dot(q), 1e-11)
  claim basis.lift(p).dot(basis.ahead).abs() <= 1e-11
}

proof fn normals_are_perpendicular(frame: Frame, pane: Pane, other: Pane) {
  require pane != other
  claim are_perpendicular(frame.basis(pane).ahead, frame.basis(other).ahead)
}

proof fn held_axis_is_perpendicular(basis: Basis, axis: Axis, sign: F64) {
  require basis.is_orthonormal(), basis.holds(axis)
  claim is_axis(signed(axis, sign)) and are_perpendicular(signed(axis, sign), basis.ahead)

  prove is_short(basis.ahead)
}

proof fn axis_is_unit(axis: Vec3) {
  require is_axis(axis)
  claim is_unit(axis)
}

proof fn perpendicular_is_mutual(a: Vec3, b: Vec3) {
  claim are_perpendicular(a, b) == are_perpendicular(b, a)
}

proof fn cross_is_perpendicular(a: Vec3, b: Vec3) {
  require is_unit(a), is_unit(b), are_perpendicular(a, b)

  spec across = a.cross(b)
  claim is_nearly_unit(across)
  claim across.dot(a).abs() <= 4e-14 and across.dot(b).abs() <= 4e-14

  // This is Lagrange's identity.
  prove is_short(a) and is_short(b)
  prove across.dot(across).is_near(a.dot(a) * b.dot(b) - a.dot(b) * a.dot(b), 1e-11)
}

// A direction that's perpendicular to one of the grid's axes is longest along another.
proof fn dominant_axis_is_perpendicular(v: Vec3, along: Vec3, sign: F64) {
  require is_nearly_unit(v), is_axis(along), v.dot(along).abs() <= 4e-14
  claim are_perpendicular(signed(v.dominant_axis(), sign), along)

  prove is_short(v)
  prove v.component(v.dominant_axis()).abs() >= 0.5
  prove if along.x != 0.0 { v.x.abs() <= 0.1 }
  prove if along.y != 0.0 { v.y.abs() <= 0.1 }
  prove if along.z != 0.0 { v.z.abs() <= 0.1 }
  prove along.component(v.dominant_axis()) == 0.0
}

// An axis that a pane holds is made of its parts along the pane's rows and columns.
internal proof fn held_axis_is_in_plane(basis: Basis, axis: Axis) {
  require basis.is_orthonormal(), basis.holds(axis)

  spec (along, own) = (x_y_z[axis], vec2(basis.right.component(axis), basis.down.component(axis)))
  claim are_near(basis.lift(own), along, 7e-11)

  prove basis.is_short() and is_short(along)
  rest_has_no_parts(basis, along)
  box_is_not_flat(basis)
  nothing_is_left(basis, along - basis.joined(basis.parts(along)))
  prove basis.ahead.component(axis).abs() <= 1e-12
  prove are_near(basis.parts(along), Vec3.of(own, 0.0), 1.1e-12) by { cases axis }
  flat_parts_are_lifted(basis, basis.parts(along), own)
  prove are_near(basis.joined(basis.parts(along)), along, 6.1e-11)
  gaps_add_up(basis.lift(own), basis.joined(basis.parts(along)), along, 4e-12, 6.1e-11)
}

proof fn flat_parts_are_lifted(basis: Basis, parts: Vec3, own: Vec2) {
  require basis.is_short(), own.x.abs() <= 1.01, own.y.abs() <= 1.01
  require are_near(parts, Vec3.of(own, 0.0), 1.1e-12)
  claim are_near(basis.lift(own), basis.joined(parts), 4e-12)
}
