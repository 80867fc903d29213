// The picture of the yard.
import ./kite { Cloud, Crimp, Kite, KiteString }
import ./laundry { Laundry }
import ./loose_ends { LooseEnd, Reach }
import ./people { Child, Grandmother }
import ./play
import ./scenery { Scenery }
import ./stage

pub view Scene() {
  live outcome = stage.game.outcome()

  <svg
    class="scene sky-{play.level.sky.name}"
    viewBox="0 0 {scenery.width} {scenery.height}"
    role="img"
    aria-label="A kite among the washing, with a cloud above it"
  >
    <Scenery sky={play.level.sky}/>
    <Reach game={stage.game} lengths={stage.reach}/>
    <Cloud at={play.level.cloud} is_reached={@outcome == :won}/>
    <Laundry yard={play.game.yard} sags={stage.sags} poses={stage.poses}/>
    <Grandmother outcome={@outcome}/>
    <KiteString hand={play.level.hand} kite={stage.kite} pieces={stage.pieces}/>
    <RunningWool/>
    <Child hand={play.level.hand} cloud={play.level.cloud}/>
    <Kite at={stage.kite} hand={play.level.hand}/>
    for thread in stage.loose_threads if stage.stolen_stripe != thread.stripe {
      <LooseEnd thread={thread} yard={play.game.yard} sags={stage.sags}/>
    }
  </svg>
}

view RunningWool() {
  from = stage.running_stitch else return
  piece = stage.pieces.last() else return

  <Crimp from={from} to={stage.kite} wool={piece.wool}/>
}
