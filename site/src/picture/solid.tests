import ../world/vector { at }

test "every face of a prism or a tower looks outward, whichever way it points" (degrees: u16) {
  frame = Frame { origin: at(30.0, -7.0), heading: F64(degrees).to_radians() }
  block = frame.prism([(0.0, 0.0), (4.0, 0.0), (4.0, 3.0), (0.0, 3.0)], 2.0, color.stone)
  spire = frame.tower(6, (3.0, 0.0), (0.0, 9.0), color.stone)
  for shape in [block, spire] {
    expect shape.faces.all(each => each.normal.dot(each.corners[0] - shape.middle) > 0.0)
  }
}
