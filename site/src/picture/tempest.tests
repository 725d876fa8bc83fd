import ../helpers/lives { grown, westerly }
import ../tree/plan { Plan }
import ./portrait { Style, draw_portrait }

test "only a storm's own year has its clouds and rain" {
  life = grown(Plan {}.with_storm(5, westerly(80)), 6)
  is_stormy = [4.0, 4.5, 5.0, 5.5].map(time => {
    draw_portrait(life, time, Style {}).any(layer => layer.color == cloud_color)
  })

  expect is_stormy == [false, true, true, false]
}

test "the rain is driven from the storm's side, and stays on the sheet" (storm: Storm) {
  for drop in draw_tempest(storm)[1].marks {
    :line([top, bottom], _) = drop else panic("rain is straight lines")
    expect top.y < bottom.y <= ground_line and (top.x < bottom.x) == (storm.from == :west)
    expect [top, bottom].all(end => 0.0 < end.x < sheet_width)
  }
}
