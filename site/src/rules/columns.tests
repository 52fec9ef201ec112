test "each heading finds its own field, and no other" {
  (field, headings) = each(
    (Field.reference, "Designator,RefDes,Reference,Reference Designator,Ref,Name,Part,Component"),
    (Field.reference, "位号,元件位号"),
    (Field.package, "Footprint,Package,Package Name,Pattern,SYM_NAME,封装,封装名称"),
    (Field.x, "Mid X,Center-X(mm),Centre X [mil],PosX,Position X,Location X,SYM_X,X Pos.,X-Loc,X"),
    (Field.y, "Mid Y,Center-Y(mm),Centre Y [mil],PosY,Position Y,Location Y,SYM_Y,Y Pos.,Y-Loc,Y"),
    (Field.x, "X坐标,坐标X,中心X（毫米）"),
    (Field.y, "Y坐标,坐标Y,中心Y（毫米）"),
    (Field.rotation, "Rotation,Rot,Angle,Orientation,Orient.,SYM_ROTATE,角度,旋转,旋转角度"),
    (Field.side, "Side,Layer,TB,Board Side,层,板层,图层,板面,面"),
  )
  found = Columns.from_headings([Text(each(headings.split(',').list()))])
  expect found.positions.keys() == [field]
}

test "a heading that only resembles one of those finds nothing" {
  headings: List<Text> = ["Ref X", "Ref Y", "Pad X", "Pad Y", "Val", "Comment", "Part Number", ""]
  expect Columns.from_headings(headings).positions.size == 0
}

test "a designator is preferred to a part's other names" {
  headings: List<Text> = ["Name", "Part", "Component", each("Designator", "Ref", "位号")]
  expect Columns.from_headings(headings).positions.get(:reference) == 3
}
