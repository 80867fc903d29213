// The kite, and the cloud that it longs for.
import math
import ./geometry { Point }
import ./loot { Piece }
import ./wool { Wool }

pub view Cloud(at: Point, is_reached: Bool) {
  <g transform="translate({at.x} {at.y})">
    if is_reached { <Rainbow/> }
    <g class="cloud" class.reached={is_reached}>
      <path
        class="puff"
        d="M-62 30a24 24 0 0 1-4-47a30 30 0 0 1 42-16a36 32 0 0 1 64 10a24 22 0 0 1 26 12a21 21 0 0 1-2 41Z"
      />
      <path class="cheeks" d="M-30 11h4M26 11h4"/>
      <path class="face" d="M-23 0q6 6 12 0M11 0q6 6 12 0M-4 13q4 3 8 0"/>
    </g>
  </g>
}

const rainbow: List<Wool> = [:red, :orange, :mustard, :green, :blue, :plum]

view Rainbow() {
  for i, wool in rainbow key i {
    <circle
      class="rainbow"
      r={132 - i * 9}
      pathLength="1"
      stroke={wool.color}
      style.animation-delay="{i * 70}ms"
    />
  }
}

// Wool that has just been pulled out keeps the kinks that it was knitted in.
pub view Crimp(from: Point, to: Point, wool: Wool) {
  kinks = geometry.lengths_between(from, to)
  angle = F64(to.y - from.y).atan2(F64(to.x - from.x)) * 180.0 / math.pi

  <path
    class="crimp"
    transform="translate({from.x} {from.y}) rotate({angle})"
    d="M-8 0q4 9 8 0{"t{geometry.length} 0".repeat(kinks)}"
    stroke={wool.color}
  />
}

// The string shows each stolen stripe's share of it, in order from the hand.
pub view KiteString(hand: Point, kite: Point, pieces: [Piece]) {
  total = pieces.sum(piece => piece.lengths)
  course = "M{hand.x} {hand.y}L{kite.x} {kite.y}"

  <path class="string-edge" d={course}/>
  for piece in pieces key piece.start {
    <path
      class="string"
      d={course}
      pathLength={total}
      stroke={piece.wool.color}
      stroke-dasharray="0 {piece.start} {piece.lengths} {total}"
    />
  }
}

// The kite leans away from the hand.
pub view Kite(at: Point, hand: Point) {
  <g class="kite" transform="translate({at.x} {at.y})">
    <g transform="rotate({((at.x - hand.x) / 8).clamp(-35, 35)})">
      <g class="sail">
        <g class="tail">
          <path class="ribbon" d="M0 34q-14 14-4 28t-8 30"/>
          <path fill="#e5383b" d="M-15 44v11l16-11v11zM-14 76v11l16-6v11z"/>
          <path fill="#ffd23f" d="M-10 61v11l16-11v11z"/>
        </g>
        <path fill="#ffd23f" d="M0-28 23-5 0 35-23-5Z"/>
        <path fill="#e5383b" d="M0-28 23-5H-23L0 35Z"/>
        <path class="frame" d="M0-28 23-5 0 35-23-5Z"/>
        <path class="eye-whites" d="M-7-6v1M7-6v1"/>
        <path class="pupils" d="M-6.5-7v.1M7.5-7v.1"/>
        <path class="frame" d="M-5 5q5 5 10 0"/>
      </g>
    </g>
  </g>
}
