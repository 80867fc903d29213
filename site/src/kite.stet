// The kite, and the cloud that it longs for.
import ./geometry { Point }

pub view Cloud(at: Point) {
  <g transform="translate({at.x} {at.y})">
    <g class="cloud">
      <path
        class="puff"
        d="M-62 30a24 24 0 0 1-4-47a30 30 0 0 1 42-16a36 32 0 0 1 64 10a24 22 0 0 1 26 12a21 21 0 0 1-2 41Z"
      />
      <path class="cheeks" d="M-30 11h4M26 11h4"/>
      <path class="face" d="M-23 0q6 6 12 0M11 0q6 6 12 0M-4 13q4 3 8 0"/>
    </g>
  </g>
}
