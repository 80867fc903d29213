// The loose threads, and the patch of sky that the kite can get to.
import ./game { Game }
import ./geometry { Point }
import ./knitting { Cell }
import ./scenery
import ./threads { Thread }
import ./yard { Yard }

pub view LooseEnd(thread: Thread, yard: Yard, at: Point, is_hinted: Bool) {
  <g
    class="thread"
    class.ready={thread.prospect is :ready(_)}
    class.hinted={is_hinted}
    class.pale={thread.wool == :cream}
    transform="translate({at.x} {at.y})"
    style.color={thread.wool.color}
  >
    if is_hinted { <circle class="beacon" r="22"/> }
    <g transform="rotate({direction(yard, thread.stripe, thread.cell)})">
      <circle class="halo" cx="2" r="12"/>
      <path class="outline" d={curl}/>
      <path class="curl" d={curl}/>
    </g>
  </g>
}

const curl = "M-11 0C-4 6 6 3 4-3S-5-4-1 2Q2 7 8 6"

// The angle at which a thread leaves its stripe, in degrees clockwise from the right.
fn direction(yard: Yard, stripe: Int, end: Cell) -> Int {
  root = yard.knitting.stitches.first_where(
    it => it.stripe == stripe and knitting.are_joined(it.cell, end)
  ) else panic("a thread doesn't touch its stripe")
  if root.cell.row < end.row { 90 } else if root.cell.column < end.column { 0 } else { 180 }
}

// A disc as wide as the string is long, less the shadows that the knitting casts from the hand.
pub view Reach(game: Game, lengths: Int) {
  live shadows = shadow_outline(game)

  hand = game.yard.hand
  radius = lengths * geometry.length

  <mask id="unblocked">
    <rect
      x={yard.left_wall}
      width={yard.right_wall - yard.left_wall}
      height={yard.ground}
      fill="white"
    />
    <path d={@shadows}/>
  </mask>
  <clipPath id="open-air">
    <rect x={yard.left_wall} width={yard.right_wall - yard.left_wall} height={yard.ground}/>
  </clipPath>
  <circle class="light" cx={hand.x} cy={hand.y} r={radius} mask="url(#unblocked)"/>
  <circle class="limit" cx={hand.x} cy={hand.y} r={radius} clip-path="url(#open-air)"/>
}

// A square's shadow is that of its two diagonals together.
fn shadow_outline(game: Game) -> Text {
  half = yard.stitch_size / 2
  var outline = ""
  for i, fate in game.fates {
    if fate != :hanging { continue }
    Point { x, y } = game.place(i)
    for rise in [half, -half] {
      outline.add(
        shadow(
          game.yard.hand,
          Point { x: x - half, y: y - rise },
          Point { x: x + half, y: y + rise },
        )
      )
    }
  }

  outline
}

// Every shadow is wound the same way, or those that overlap would cancel out.
fn shadow(hand: Point, a: Point, b: Point) -> Text {
  is_clockwise = (a.x - hand.x) * (b.y - hand.y) > (a.y - hand.y) * (b.x - hand.x)
  (first, second) = if is_clockwise { (a, b) } else { (b, a) }
  "M{first.x} {first.y} {second.x} {second.y} {far_behind(hand, second)} {far_behind(hand, first)}Z"
}

fn far_behind(hand: Point, at: Point) -> Text {
  "{at.x + 15 * (at.x - hand.x)} {at.y + 15 * (at.y - hand.y)}"
}
