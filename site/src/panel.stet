// The figures and controls beside the picture.
import icons { Icon }
import ./aim
import ./endings { Ending }
import ./geometry
import ./hint
import ./loot { Loot }
import ./obstacles
import ./play { Round }
import ./stage
import ./threads { Thread }

// The bar is as long as the way to the cloud, unless the string has outgrown that.
pub view Gauge(round: Round) {
  live shown = stage.position_of(round.game)
  live reach = stage.reach(round.game)
  live distance = geometry.lengths_between(round.plan.hand, round.plan.cloud)
  live obstacle = obstacles.obstacle_to(@shown, round.plan.cloud)

  <div class="gauge">
    <dl>
      <div><dt>"String"</dt><dd id="reach">"{@reach}"</dd></div>
      <div><dt>"Cloud"</dt><dd id="distance">"{@distance}"</dd></div>
      <div><dt>"Thefts"</dt><dd id="thefts">"{round.game.thefts.size}"</dd></div>
      <div><dt>"Par"</dt><dd id="par">"{round.plan.par}"</dd></div>
    </dl>
    <div class="bar" aria-hidden="true">
      for piece in loot.pieces(round.game, @reach) key piece.start {
        <span
          style.width="{F64(piece.lengths) * 100.0 / F64(max(@distance, @reach))}%"
          style.background-color={piece.wool.color}
        ></span>
      }
    </div>
    <p id="cloud-status">"The cloud is {@obstacle?.words() else "in reach"}."</p>
  </div>
}

// It can't be seen, but keeps the gauge's room during a wait, so that the controls don't jump.
pub view BareGauge() {
  <div class="gauge unready">
    <dl><div><dt>"–"</dt><dd>"–"</dd></div></dl>
    <div class="bar"></div>
    <p>"–"</p>
  </div>
}

pub view Controls() {
  live has_thefts = not play.thefts().is_empty()
  live is_playing = play.round?.game.outcome() == :playing

  <div class="controls">
    <button disabled={not @has_thefts and play.offer is none} on.click={play.undo()}>
      <Icon name={icons.undo_2}/>"Undo"
    </button>
    <button disabled={not @has_thefts} on.click={play.start_over()}>
      <Icon name={icons.rotate_ccw}/>"Restart"
    </button>
    <button disabled={not @is_playing} on.click={play.ask_for_hint()}>
      <Icon name={icons.glasses}/>"Hint"
    </button>
    <div role="status">
      if play.offer is some(thefts) {
        <p class="offer">
          "Restarted. Undo will bring back {thefts.with_noun("theft", "thefts")}."
        </p>
      }
      if hint.advice is some(advice) and play.round is some(round) {
        <p class="advice">"“{advice.words(round.game)}”"</p>
      }
    </div>
  </div>
}

// How the game has ended, if it has, the thefts so far, and the loose threads.
pub view Moves() {
  <section class="moves" aria-label="Moves" tabindex="-1">
    if play.round is some(round) {
      <Ending round={round}/>
      if not round.game.thefts.is_empty() { <StolenList listed={loot.list(round.game)}/> }
      if not stage.loose_threads.is_empty() { <Choices loose={stage.loose_threads}/> }
    }
  </section>
}

view StolenList(listed: [Loot]) {
  // The focus passes to a neighbor. If there's none, the list goes, and the panel around it has it.
  fn give_back(stripe: Int) {
    turn = play.thefts().find(stripe) else return
    play.give_back(stripe)
    if (play.thefts().get(turn) else play.thefts().last()) is some(heir) {
      Window.focus("loot-{heir}")
    }
  }

  <section class="stolen" aria-label="Stolen so far">
    <header><h3 class="caption">"Stolen so far"</h3><p>"Press one to give it back"</p></header>
    <ol>
      // Stet drops a double click's second half for half a second, and click_count catches a slower
      // one.
      for stolen in listed {
        <li>
          <button
            id="loot-{stolen.stripe}"
            class="plain loot"
            aria-label="Give back {stolen.name} +{stolen.gain}"
            on.click={if event.click_count <= 1 { give_back(stolen.stripe) }}
          >
            <span class="turn">
              <span class="swatch" style.background-color={stolen.wool.color}></span>
            </span>
            <span class="stripe">{stolen.name}</span>
            <b>" +{stolen.gain}"<Icon name={icons.undo_2}/></b>
          </button>
        </li>
      }
    </ol>
  </section>
}

view Choices(loose: [Thread]) {
  <section class="choices" aria-label="Loose threads" tabindex="-1">
    <ThreadList title="Threads in reach" listed={threads.in_reach(loose)}/>
    <ThreadList title="Too far, or hidden" listed={threads.barred(loose)}/>
  </section>
}

view ThreadList(title: Str, listed: [Thread]) {
  if not listed.is_empty() { <h3 class="caption">{title}</h3> }
  for thread in listed { <ThreadButton thread={thread}/> }
}

// A thread that can't be pulled still takes the focus, which shows what's in its way.
view ThreadButton(thread: Thread) {
  is_ready = thread.prospect is :ready(_)

  <button
    class="plain"
    class.choice={is_ready}
    class.barred={not is_ready}
    class.considered={aim.thread?.stripe == thread.stripe}
    class.hinted={hint.stripe == thread.stripe}
    aria-disabled={stage.is_busy or not is_ready}
    on.pointermove={aim.consider(thread.stripe)}
    on.pointerleave={aim.consider(none)}
    on.focus={aim.consider(thread.stripe)}
    on.blur={aim.consider(none)}
    on.click={play.pull(thread.stripe)}
  >
    <span class="swatch" style.background-color={thread.wool.color}></span>
    <span class="name">{thread.name}</span>
    match thread.prospect {
      :barred(obstacle) => <small>" {obstacle.words()}"</small>
      :ready(haul) => {
        if haul.harms_cardigan {
          <small class="danger">" ruins the cardigan"</small>
        } else if haul.falling > 0 {
          <small>" {haul.falling} fall"</small>
        }
        <b>" +{haul.gain}"</b>
      }
    }
  </button>
}
