test "the units are labeled as inferred until they're confirmed, even if the file states them" {
  var job = Job("a.csv", "R1,0603,1mm,2mm,0,top")
  expect job.units_label(:millimeter) == "Millimeters, inferred"
  job.try_unit(:mil, :millimeter)
  expect job.units_label(:millimeter) == "Mils on trial, millimeters inferred"
  job.confirm(:mil)
  expect job.units_label(:millimeter) == "Mils, confirmed"
}

test "going back to the likeliest unit follows the evidence again" {
  var job = Job("a.csv", "")
  job.try_unit(:mil, :mil)
  expect job.reading(:inch).unit == :inch
}

test "a flip doesn't outlast the columns that it was chosen for" {
  var job = Job("a.csv", "")
  job.flip = :negate_x
  job.set_columns(Columns { only_side: :bottom })
  expect job.flip == :as_written
}
