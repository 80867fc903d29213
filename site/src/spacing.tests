import test_tabs { css, open_tab }
import ./patterns
import ./scenery
import ./steps { go_to_yard }
import ./washday
import ./washing { Garment }
import ./yard { Line }

const far_left = Point { x: 170, y: 690 }
const high_up = Point { x: 800, y: 60 }

// In the middle of a line at 300, it hangs from 399 to 525, and could rise by 99.
const scarf = Garment(patterns.scarf, :red, :cream, column: 24)

fn hung(lines: [(Int, List<Garment>)], hand: Point = far_left, cloud_at: Point = high_up) -> Yard {
  (stripes, knitting) = washing.hang_out(lines.map(it => it.1))
  ropes = lines.map(it => Line { left_y: it.0, right_y: it.0, give: 48 })
  Yard { hand, cloud: cloud_at, string: 30, lines: ropes, stripes, knitting }
}

test "a garment and its threads stay between the walls" {
  (column, fits) = each((1, false), (2, true), (45, true), (46, false))
  expect has_room(hung([(300, [Garment { ..scarf, column }])])) == fits
}

test "a full line keeps its washing off the lawn and off Grandmother" {
  expect has_room(hung([(501, [scarf])])) and not has_room(hung([(502, [scarf])]))
  beside_her = Garment { ..scarf, column: 45 }
  expect has_room(hung([(502, [beside_her])])) and not has_room(hung([(540, [beside_her])]))
}

test "two garments can't share a place" {
  other = Garment { ..scarf, column: 26, main: :teal }
  expect not has_room(hung([(200, [scarf, other])]))
  expect has_room(hung([(200, [scarf, Garment { ..other, column: 29 }])]))
}

test "what's clear at the start has no room if a line could spring into it" {
  expect has_room(hung([(300, [scarf])], cloud_at: Point { x: 549, y: 240 }))
  expect not has_room(hung([(300, [scarf])], cloud_at: Point { x: 549, y: 300 }))
  expect has_room(hung([(300, [scarf])], hand: Point { x: 549, y: 170 }))
  expect not has_room(hung([(300, [scarf])], hand: Point { x: 549, y: 230 }))
  expect has_room(hung([(150, [scarf]), (405, [scarf])]))
  expect not has_room(hung([(150, [scarf]), (350, [scarf])]))
}

test "the people and the cloud are drawn inside their patches" with test_tabs {
  tab = open_tab("/")
  for number in [1, 4, 7] {
    go_to_yard(tab, number)
    (plan, scene) = (washday.plans[number - 1], tab.bounding_box(css(".scene")))
    scale = F64(scenery.width) / scene.width
    for (drawing, patch) in [
      (css("g:has(> .coat)"), child(plan.hand)),
      (css(".rocker"), grandmother),
      (css(".cloud"), cloud(plan.cloud)),
    ] {
      box = tab.bounding_box(drawing)
      (left, top) = ((box.x - scene.x) * scale, (box.y - scene.y) * scale)
      expect F64(patch.left) <= left and left + box.width * scale <= F64(patch.right)
      expect F64(patch.top) <= top and top + box.height * scale <= F64(patch.bottom)
    }
  }
}
