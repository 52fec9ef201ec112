import ./helpers { rows_of }

test "a name repeats across cases, sides and flawed rows, but a blank one doesn't" {
  rows = rows_of("""
    R1,0603,1,1,0,top
    R10,0603,2,1,0,top
    r1,0603,3,1,0,bottom
    ,0603,4,1,0,top
    ,0603,5,1,0,top
    R1,0603,?,1,0,top
    """)
  found = find_repeats(rows).map(repeat => (repeat.name, repeat.rows.map(row => row.line.number)))
  expect found == [("R1", [1, 3, 6])]
}

expect ["c12", "CN1", "IC3A", "LED1", "C"].map(name => kind_of(name))
  == [:capacitor, :other, :chip, :diode, :other]

test "a name repeats even if one of its rows has an open quote" {
  rows = rows_of("Ref,Package,X,Y,Rot,Side\nR1,\"0603,1,2,0,top\nR1,0603,5,2,0,top")
  expect find_repeats(rows).map(repeat => repeat.lines()) == [[2, 3]]
}
