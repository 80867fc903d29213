// What's drawn over the picture for the thread that the player is considering.
import ./geometry { Point }
import ./scenery
import ./threads { Thread }

pub view Course(hand: Point, tip: Point, is_open: Bool) {
  <g class="course" class.barred={not is_open}>
    <path d="M{hand.x} {hand.y}L{tip.x} {tip.y}"/>
    <circle cx={tip.x} cy={tip.y} r="19"/>
  </g>
}

// The tag is HTML, so that its words stay readable on a small screen. It slides across its own
// width as the thread crosses the picture, which keeps it inside the edges.
pub view Tag(thread: Thread, is_tapped: Bool) {
  across = thread.at.x * 100 / scenery.width

  <div
    class="tag"
    class.below={thread.at.y < scenery.height / 2}
    style.left="{across}%"
    style.top="{thread.at.y * 100 / scenery.height}%"
    style.translate="{-across}%"
  >
    <small>{thread.name}</small>
    match thread.prospect {
      :barred(obstacle) => <p>{obstacle.words()}</p>
      :ready(haul) => {
        <p>
          <b>"+{haul.gain} lengths"</b>
          if haul.falling > 0 { ", {haul.falling} stitches fall" }
        </p>
        if haul.harms_cardigan { <p class="harm">"That would ruin the cardigan!"</p> }
        if is_tapped { <small>"Tap again to pull"</small> }
      }
    }
  </div>
}
