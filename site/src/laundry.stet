// The clotheslines, and the knitting that hangs from them.
import ./motion { Pose }
import ./threads { Mark }
import ./wool { Wool }
import ./yard { Line, Yard, left_wall, right_wall }
import ./geometry { Point }

// The cardigan's buttons run down its middle.
fn cardigan_middle(yard: Yard) -> Int? {
  columns = yard.knitting.stitches.filter(it => yard.is_in_cardigan(it)).map(it => it.cell.column)
  (try columns.min() + try columns.max()) / 2
}

pub view Laundry(yard: Yard, sags: [Int], poses: [Pose], marks: [Mark]) {
  live button_column = cardigan_middle(yard)

  for i, line in yard.lines key i { <Clothesline line={line} sag={sags[i]}/> }
  for i, stitch in yard.knitting.stitches key i {
    if poses[i].fate == :unraveled { continue }
    <Loop
      pose={poses[i]}
      mark={marks[i]}
      wool={yard.stripes[stitch.stripe].wool}
      has_button={yard.is_in_cardigan(stitch) and @button_column == stitch.cell.column}
    />
  }
  for i, stitch in yard.knitting.stitches key i {
    if stitch.is_pinned { <Clothespin at={yard.place(stitch.cell, sags)}/> }
  }
}

// A quadratic curve is the same parabola that the rules use, if its handle is twice as low.
view Clothesline(line: Line, sag: Int) {
  handle = "{(left_wall + right_wall) / 2} {(line.left_y + line.right_y) / 2 + 2 * sag}"

  <path class="rope" d="M{left_wall} {line.left_y}Q{handle} {right_wall} {line.right_y}"/>
  <circle class="hook" cx={left_wall} cy={line.left_y} r="5"/>
  <circle class="hook" cx={right_wall} cy={line.right_y} r="5"/>
}

// One stitch is a V of wool on a darker ground.
view Loop(pose: Pose, mark: Mark, wool: Wool, has_button: Bool) {
  <g
    class="stitch is-{pose.fate.name} mark-{mark.name}"
    transform="translate({pose.at.x} {pose.at.y}) scale(1 {1.0 - 0.65 * pose.flatness})"
    style.color={wool.color}
  >
    <rect class="backing" x="-9.3" y="-9.3" width="18.6" height="18.6" rx="4"/>
    <path class="yarn" d="M-7.5-10Q1-6 0 9.5Q-10.5 4-7.5-10Z M7.5-10Q-1-6 0 9.5Q10.5 4 7.5-10Z"/>
    if has_button { <circle class="fastener" r="5"/> }
  </g>
}

view Clothespin(at: Point) {
  <g transform="translate({at.x} {at.y})">
    <path class="pin" d="M-5-26h3.5L0-17l1.5-9H5L3.5-13 4 1H-4l.5-14Z"/>
    <path class="spring" d="M-4-12H4"/>
  </g>
}
