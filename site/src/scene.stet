// The picture of the yard.
import ./game { Game }
import ./kite { Cloud }
import ./laundry { Laundry }
import ./levels { Sky }
import ./people { Child, Grandmother }
import ./scenery { Scenery }

pub view Scene(game: Game, sky: Sky) {
  <svg
    class="scene sky-{sky.name}"
    viewBox="0 0 {scenery.width} {scenery.height}"
    role="img"
    aria-label="A kite among the washing, with a cloud above it"
  >
    <Scenery sky={sky}/>
    <Cloud at={game.yard.cloud}/>
    <Laundry game={game}/>
    <Child hand={game.yard.hand} cloud={game.yard.cloud}/>
    <Grandmother/>
  </svg>
}
