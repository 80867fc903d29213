// The picture of the yard.
import ./aim
import ./forecast { Course, Tag }
import ./hint
import ./kite { Cloud, Crimp, Kite, KiteString }
import ./laundry { Laundry }
import ./loose_ends { LooseEnd, Reach }
import ./people { Child, Grandmother }
import ./play
import ./scenery { Scenery }
import ./stage

// The pointer is a shortcut here. The list of threads offers the same moves as buttons.
pub view Scene() {
  <div
    role="presentation"
    on.pointermove={aim.hover(event)}
    on.pointerleave={if not event.touch { aim.consider(none) }}
    on.click={aim.press(event)}
  >
    <Picture/>
  </div>
  if aim.thread is some(thread) { <Tag thread={thread} is_tapped={aim.is_tapped}/> }
}

// It stands in for a yard that isn't ready, and keeps the last one's sky so as not to flash.
pub view BareScene() {
  <svg
    class="scene sky-{play.plan.sky.name}"
    viewBox="0 0 {scenery.width} {scenery.height}"
    aria-hidden="true"
  >
    <Scenery sky={play.plan.sky}/>
  </svg>
}

view Picture() {
  live outcome = stage.game.outcome()
  live haul = if aim.thread?.prospect is some(:ready(it)) { some(it) } else { none }

  <svg
    class="scene sky-{play.plan.sky.name}"
    class.can-pull={@haul is not none}
    viewBox="0 0 {scenery.width} {scenery.height}"
    role="img"
    aria-label="A kite among the washing, with a cloud above it"
  >
    <Scenery sky={play.plan.sky}/>
    <Reach game={stage.game} lengths={stage.reach}/>
    <Cloud at={play.plan.cloud} is_reached={@outcome == :won}/>
    <Laundry yard={play.game.yard} sags={stage.sags} poses={stage.poses} marks={aim.marks}/>
    <Grandmother outcome={@outcome} is_worried={@haul?.harms_cardigan == true}/>
    <KiteString hand={play.plan.hand} kite={stage.kite} pieces={stage.pieces}/>
    <RunningWool/>
    <Child hand={play.plan.hand} cloud={play.plan.cloud}/>
    <Kite at={stage.kite} hand={play.plan.hand}/>
    for thread in stage.loose_threads if stage.stolen_stripe != thread.stripe {
      <LooseEnd
        thread={thread}
        yard={play.game.yard}
        at={stage.tip_of(thread)}
        is_hinted={hint.stripe == thread.stripe}
      />
    }
    if aim.thread is some(thread) {
      <Course hand={play.plan.hand} tip={stage.tip_of(thread)} is_open={@haul is not none}/>
    }
  </svg>
}

view RunningWool() {
  from = stage.running_stitch else return
  piece = stage.pieces.last() else return

  <Crimp from={from} to={stage.kite} wool={piece.wool}/>
}
