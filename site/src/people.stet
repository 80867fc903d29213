// The child who holds the string, and Grandmother, who is watching.
import ./game { Outcome }
import ./geometry { Point }
import ./yard

// The child's feet are this far below the hand.
const hand_height = 64

// The child faces the cloud, and stands on a balcony unless the ground is near enough.
pub view Child(hand: Point, cloud: Point) {
  <g transform="translate({hand.x} {hand.y}) scale({if cloud.x < hand.x { -1 } else { 1 }} 1)">
    <path class="legs" d="M-29 42l-4 18M-21 42l3 18"/>
    <path class="boots" d="M-33 56v5h5M-18 56v5h6"/>
    <path class="coat" d="M-31 13h12l7 32h-26z"/>
    <path class="arm" d="M-22 18L-3 3M-29 19l-10 13"/>
    <circle class="hair" cx="-40" cy="1" r="6"/>
    <circle class="skin" cx="-25" r="12"/>
    <path class="hair" d="M-35 8A13 13 0 1 1-14-7Q-26-9-29 0Z"/>
    <path class="features" d="M-19-2v1M-22 5q3 2 5-1"/>
    <circle class="skin" r="4"/>
    if hand.y + hand_height < yard.ground {
      <path
        class="balcony"
        d="M-52 66H14v4H-52zM-52 100L-16 70M-52 36H14M12 36V66M-4 36V66M-20 36V66M-36 36V66"
      />
    }
  </g>
}

pub view Grandmother(outcome: Outcome, is_worried: Bool) {
  match outcome {
    :playing if is_worried => <Remark words="Don’t you dare."/>
    :playing => {}
    :won => <Remark words="Lovely, dear."/>
    :spoiled => <Remark words="My cardigan!"/>
  }
  <g transform="translate(1010 776) scale(1.15)">
    <g class="rocker">
      <path class="chair" d="M-32-6Q0 8 36-8M-16-1V-28H20M18-2L30-80"/>
      <path class="boots" d="M-24-14v7h-7"/>
      <path class="dress" d="M4-68Q22-70 22-30H-12V-14H-31Q-33-44-4-45Z"/>
      <circle class="ball" cx="-15" cy="-49" r="8"/>
      <path class="features" d="M-26-63l14 13M-13-66l-5 15"/>
      <path class="sleeve" d="M11-60Q8-46-6-49"/>
      <circle class="gray-hair" cx="17" cy="-94" r="7"/>
      <circle class="skin" cx="5" cy="-79" r="13"/>
      <path class="gray-hair" d="M-7-86A14 14 0 1 1 17-72Q12-86-7-86Z"/>
      <path class="spectacles" d="M-8-80a4 4 0 1 0 0-.1M1-80a4 4 0 1 0 0-.1"/>
      <path class="features" d="M-2-72q3 3 6 0"/>
    </g>
  </g>
}

view Remark(words: Str) {
  <g class="remark" transform="translate(1000 660)">
    <path d="M0 0l-16-16h-86a20 20 0 0 1 0-44h150a20 20 0 0 1 0 44H2Z"/>
    <text x="-27" y="-31">{words}</text>
  </g>
}
