import ./helpers { painted_box }

fn open_farm(arms: [Arm]) -> Farm {
  Farm(Survey { painting: painted_box(:flax, 0, 0, 6000, 6000), arms })
}

fn build(edit farm: Farm, x: Int, y: Int) -> Arm? {
  farm.build_at(try land.plot_at(Point(x, y)))?.arm
}

test "a pivot gets the longest arm that its neighbors leave room for" {
  var farm = open_farm(Arm.all)
  expect build(edit farm, 3000, 3000) == :m400
  expect build(edit farm, 3800, 3000) == :m400
  expect build(edit farm, 2250, 3000) == :m300
  expect build(edit farm, 3000, 3500) == :m100
  expect build(edit farm, 3000, 2600) is none
  expect build(edit farm, 3000, 3000) is none
  expect farm.fields.size == 4
}

test "a long arm that can only sweep a slice is chosen over a short one that could turn fully" {
  var farm = open_farm(Arm.all)
  expect build(edit farm, 3000, 200) == :m400
  expect farm.fields[0].area.sweep.count == 16
}

test "only listed arms are used, in whatever order they're listed" {
  var farm = open_farm([:m150, :m300, :m150])
  expect build(edit farm, 3000, 3000) == :m300
  expect build(edit farm, 3550, 3000) == :m150

  var bare = open_farm([])
  expect build(edit bare, 3000, 3000) is none
}
