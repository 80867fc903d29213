// The clotheslines, and the knitting that hangs from them.
import ./game { Game }
import ./motion
import ./wool { Wool }
import ./yard { Line, Yard, left_wall, right_wall }
import ./geometry { Point }

// The cardigan's buttons run down its middle.
fn cardigan_middle(yard: Yard) -> Int? {
  columns = yard.knitting.stitches.filter(it => yard.is_in_cardigan(it)).map(it => it.cell.column)
  (try columns.min() + try columns.max()) / 2
}

pub view Laundry(game: Game) {
  live button_column = cardigan_middle(game.yard)

  for i, line in game.yard.lines key i { <Clothesline line={line} sag={game.sags[i]}/> }
  for i, stitch in game.yard.knitting.stitches key i {
    fate = game.fates[i]
    if fate == :unraveled { continue }
    at = if fate == :fallen { motion.landing(stitch.cell) } else { game.place(i) }
    <g
      class="stitch is-{fate.name}"
      transform="translate({at.x} {at.y}) scale(1 {if fate == :fallen { 0.3 } else { 1.0 }})"
    >
      <Loop wool={game.yard.stripes[stitch.stripe].wool}/>
      if game.yard.is_in_cardigan(stitch) and @button_column == stitch.cell.column {
        <circle class="fastener" r="5"/>
      }
    </g>
  }
  for i, stitch in game.yard.knitting.stitches key i {
    if stitch.is_pinned { <Clothespin at={game.place(i)}/> }
  }
}

// A quadratic curve is the same parabola that the rules use, if its handle is twice as low.
view Clothesline(line: Line, sag: Int) {
  handle = "{(left_wall + right_wall) / 2} {(line.left_y + line.right_y) / 2 + 2 * sag}"

  <path class="rope" d="M{left_wall} {line.left_y}Q{handle} {right_wall} {line.right_y}"/>
  <circle class="hook" cx={left_wall} cy={line.left_y} r="5"/>
  <circle class="hook" cx={right_wall} cy={line.right_y} r="5"/>
}

// One stitch is a V of wool on a darker ground.
view Loop(wool: Wool) {
  <g style.color={wool.color}>
    <rect class="backing" x="-9.3" y="-9.3" width="18.6" height="18.6" rx="4"/>
    <path class="yarn" d="M-7.5-10Q1-6 0 9.5Q-10.5 4-7.5-10Z M7.5-10Q-1-6 0 9.5Q10.5 4 7.5-10Z"/>
  </g>
}

view Clothespin(at: Point) {
  <g transform="translate({at.x} {at.y})">
    <path class="pin" d="M-5-26h3.5L0-17l1.5-9H5L3.5-13 4 1H-4l.5-14Z"/>
    <path class="spring" d="M-4-12H4"/>
  </g>
}
