import ./fresh { Load }
import ./spacing

test "a draft has its setting's lines and one cardigan, all in its own columns" (
  seed: u32,
  fresh: Fresh,
) {
  var dice = random.new(seed)
  setting = Setting(edit dice, fresh)
  hung = draft(edit dice, fresh, setting).yard()
  cardigan = hung.knitting.stitches.filter(it => hung.is_in_cardigan(it))
  expect hung.lines.size == setting.lines and fresh.load.lines.has(setting.lines)
  expect min(hung.lines[0].left_y, hung.lines[0].right_y) >= 130
  expect cardigan.size == 72 and cardigan.any(it => it.is_pinned) != setting.is_cardigan_tacked
  expect hung.knitting.stitches.all(
    it => 0 <= it.cell.column - setting.stand.first < setting.stand.room
  )
}

test "most drafts have room for their washing" {
  fresh = Fresh { load: Load.all[each(0..3)], number: 1 }
  var dice = random.new(1), roomy = 0
  for _ in 0..40 {
    setting = Setting(edit dice, fresh)
    if spacing.has_room(draft(edit dice, fresh, setting).yard()) { roomy += 1 }
  }

  expect roomy > 20
}
