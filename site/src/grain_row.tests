test "a grain may have any size and density that its fields accept" {
  diameter = scales.plain(each(Scale.diameter.low, Scale.diameter.high))
  density = scales.plain(each(Scale.grain_density.low, Scale.grain_density.high))
  expect GrainRow { id: 1, name: "", diameter, density }.grain() is not none
}
