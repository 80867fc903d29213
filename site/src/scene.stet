// The picture of the yard.
import ./aim
import ./forecast { Course, Tag }
import ./game { Game }
import ./geometry { Point }
import ./hint
import ./kite { Cloud, Crimp, Kite, KiteString }
import ./laundry { Laundry }
import ./loose_ends { LooseEnd, Reach }
import ./loot { Piece }
import ./people { Child, Grandmother }
import ./play { Round }
import ./scenery { Scenery }
import ./stage
import ./threads
import ./yard_plan { Sky, YardPlan }

// The pointer is a shortcut here. The list of threads offers the same moves as buttons.
pub view Scene(round: Round) {
  <div
    role="presentation"
    on.pointermove={aim.hover(event)}
    on.pointerleave={if not event.touch { aim.consider(none) }}
    on.click={aim.press(event)}
  >
    <Picture plan={round.plan} game={round.game}/>
  </div>
  if aim.thread is some(thread) { <Tag thread={thread} is_tapped={aim.is_tapped}/> }
}

// It stands in for a yard that isn't ready.
pub view BareScene(sky: Sky) {
  <svg
    class="scene sky-{sky.name}"
    viewBox="0 0 {scenery.width} {scenery.height}"
    aria-hidden="true"
  >
    <Scenery sky={sky}/>
  </svg>
}

view Picture(plan: YardPlan, game: Game) {
  live shown = stage.position_of(game)
  live outcome = @shown.outcome()
  live reach = stage.reach(game)
  live pieces = loot.pieces(game, @reach)
  live sags = stage.sags(game)
  live poses = stage.poses(game)
  live marks = threads.marks(@shown, aim.thread)
  live haul = if aim.thread?.prospect is some(:ready(it)) { some(it) } else { none }

  kite = stage.kite else return

  <svg
    class="scene sky-{plan.sky.name}"
    class.can-pull={@haul is not none}
    viewBox="0 0 {scenery.width} {scenery.height}"
    role="img"
    aria-label="A kite among the washing, with a cloud above it"
  >
    <Scenery sky={plan.sky}/>
    <Reach game={@shown} lengths={@reach}/>
    <Cloud at={plan.cloud} is_reached={@outcome == :won}/>
    <Laundry yard={game.yard} sags={@sags} poses={@poses} marks={@marks}/>
    <Grandmother outcome={@outcome} is_worried={@haul?.harms_cardigan == true}/>
    <KiteString hand={plan.hand} kite={kite} pieces={@pieces}/>
    <RunningWool kite={kite} pieces={@pieces}/>
    <Child hand={plan.hand} cloud={plan.cloud}/>
    <Kite at={kite} hand={plan.hand}/>
    for thread in stage.loose_threads if stage.stolen_stripe != thread.stripe {
      <LooseEnd
        thread={thread}
        yard={game.yard}
        at={thread.tip(game.yard, @sags)}
        is_hinted={hint.stripe == thread.stripe}
      />
    }
    if aim.thread is some(thread) {
      <Course hand={plan.hand} tip={thread.tip(game.yard, @sags)} is_open={@haul is not none}/>
    }
  </svg>
}

view RunningWool(kite: Point, pieces: [Piece]) {
  from = stage.running_stitch else return
  piece = pieces.last() else return

  <Crimp from={from} to={kite} wool={piece.wool}/>
}
