// The picture of the yard.
import ./kite { Cloud, Kite, KiteString }
import ./laundry { Laundry }
import ./loose_ends { LooseEnd, Reach }
import ./motion
import ./people { Child, Grandmother }
import ./play
import ./scenery { Scenery }
import ./threads

pub view Scene() {
  live kite = motion.perch(play.game)

  <svg
    class="scene sky-{play.level.sky.name}"
    viewBox="0 0 {scenery.width} {scenery.height}"
    role="img"
    aria-label="A kite among the washing, with a cloud above it"
  >
    <Scenery sky={play.level.sky}/>
    <Reach game={play.game}/>
    <Cloud at={play.level.cloud}/>
    <Laundry game={play.game}/>
    <Grandmother/>
    <KiteString hand={play.level.hand} kite={@kite} pieces={threads.pieces(play.game)}/>
    <Child hand={play.level.hand} cloud={play.level.cloud}/>
    <Kite at={@kite} hand={play.level.hand}/>
    for thread in play.loose_threads { <LooseEnd thread={thread} yard={play.game.yard}/> }
  </svg>
}
