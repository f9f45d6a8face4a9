import ../rules/shape { Shape }
import ../space/camera { Angle }

test "from the south-east, the S and the E are on the near rim, with the S on the left" {
  layout = Layout(Shape("##"), Angle {}, 1.0, Point { x: 600.0, y: 400.0 })
  places = compass.map(side => layout.camera.project(compass_place(layout, side)))
  [north, east, south, west] = places else panic("there are four")
  expect south.y > north.y and east.y > west.y and south.x < east.x
}
