import ./samples { sample_plan }
import ./survey { Survey }

test "the smallest tare would be caught within an occupation, even against the tide and drift" {
  var readings = copy Survey.new(sample_plan).occupations[0].readings
  expect has_no_jump(readings)
  jump = each(16, -16)
  for edit reading in readings[each(1, 2)..] { reading.value += jump }
  expect not has_no_jump(readings)
}
