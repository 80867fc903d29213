// The figures and controls beside the picture.
import icons { Icon }
import ./aim
import ./counsel { Advice }
import ./endings { Setback, Victory }
import ./geometry
import ./giving_back { Loot }
import ./hint
import ./play
import ./stage
import ./threads { Thread }

// The bar is as long as the way to the cloud, unless the string has outgrown that.
pub view Gauge() {
  live distance = geometry.lengths_between(play.plan.hand, play.plan.cloud)
  live obstacle = threads.obstacle_to(stage.game, play.plan.cloud)

  <div class="gauge" class.unready={not play.is_ready}>
    <dl>
      <div><dt>"String"</dt><dd id="reach">"{stage.reach}"</dd></div>
      <div><dt>"Cloud"</dt><dd id="distance">"{@distance}"</dd></div>
      <div><dt>"Thefts"</dt><dd id="thefts">"{play.game.thefts.size}"</dd></div>
      <div><dt>"Par"</dt><dd id="par">"{play.plan.par}"</dd></div>
    </dl>
    <div class="bar" aria-hidden="true">
      for piece in stage.pieces key piece.start {
        <span
          style.width="{F64(piece.lengths) * 100.0 / F64(max(@distance, stage.reach))}%"
          style.background-color={piece.wool.color}
        ></span>
      }
    </div>
    <p id="cloud-status">"The cloud is {@obstacle?.words() else "in reach"}."</p>
  </div>
}

pub view Controls() {
  live has_thefts = play.is_ready and not play.game.thefts.is_empty()
  live is_playing = play.is_ready and play.game.outcome() == :playing

  <div class="controls">
    <button disabled={not @has_thefts and play.offer is none} on.click={play.undo()}>
      <Icon name={icons.undo_2}/>"Undo"
    </button>
    <button disabled={not @has_thefts} on.click={play.start_over()}>
      <Icon name={icons.rotate_ccw}/>"Restart"
    </button>
    <button disabled={not @is_playing} on.click={play.ask_for_hint()}>
      <Icon name={icons.glasses}/>"Hint"
    </button>
    <div role="status">
      if play.offer is some(thefts) {
        <p class="offer">
          "Restarted. Undo will bring back {thefts.with_noun("theft", "thefts")}."
        </p>
      }
      if hint.advice is some(advice) { <p class="advice">"“{words_for(advice)}”"</p> }
    </div>
  </div>
}

fn words_for(advice: Advice) -> Text {
  match advice {
    :thinking => "Let me count my stitches…"
    :hopeless => "You can’t get there from here, dear. Undo a little."
    :steal(stripe, remaining) => {
      name = play.game.yard.stripes[stripe].name().lower_ascii()
      "Try the {name}. The cloud is {remaining.with_noun("theft", "thefts")} away."
    }
  }
}

// How the game has ended, if it has, the thefts so far, and the loose threads.
pub view Choices() {
  <section class="moves" aria-label="Moves" tabindex="-1">
    if play.is_ready {
      match stage.game.outcome() {
        :won => <Victory/>
        :spoiled => <Setback
          title="Oh, the cardigan!"
          detail="Grandmother saw that. Put it back, quickly."
        />
        :playing if not stage.loose_threads.any(it => it.is_safe()) => <Setback
          title="Out of wool"
          detail="Nothing that’s safe to steal is left in reach."
        />
        :playing => {}
      }
      if not play.game.thefts.is_empty() { <StolenList listed={giving_back.loot(play.game)}/> }
      if not stage.loose_threads.is_empty() {
        <section class="choices" aria-label="Loose threads" tabindex="-1">
          <ThreadList title="Threads in reach" listed={threads.in_reach(stage.loose_threads)}/>
          <ThreadList title="Too far, or hidden" listed={threads.barred(stage.loose_threads)}/>
        </section>
      }
    }
  </section>
}

view StolenList(listed: [Loot]) {
  // The focus passes to a neighbor. If there's none, the list goes, and the panel around it has it.
  fn give_back(stripe: Int) {
    turn = play.game.thefts.find(stripe) else return
    play.give_back(stripe)
    if (play.game.thefts.get(turn) else play.game.thefts.last()) is some(heir) {
      Window.focus("loot-{heir}")
    }
  }

  <section class="stolen" aria-label="Stolen so far">
    <header><h3 class="caption">"Stolen so far"</h3><p>"Press one to give it back"</p></header>
    <ol>
      // Stet drops a double click's second half for half a second, and click_count catches a slower
      // one.
      for loot in listed {
        <li>
          <button
            id="loot-{loot.stripe}"
            class="plain loot"
            aria-label="Give back {loot.name} +{loot.gain}"
            on.click={if event.click_count <= 1 { give_back(loot.stripe) }}
          >
            <span class="turn">
              <span class="swatch" style.background-color={loot.wool.color}></span>
            </span>
            <span class="stripe">{loot.name}</span>
            <b>" +{loot.gain}"<Icon name={icons.undo_2}/></b>
          </button>
        </li>
      }
    </ol>
  </section>
}

view ThreadList(title: Str, listed: [Thread]) {
  if not listed.is_empty() { <h3 class="caption">{title}</h3> }
  for thread in listed { <ThreadButton thread={thread}/> }
}

// A thread that can't be pulled still takes the focus, which shows what's in its way.
view ThreadButton(thread: Thread) {
  is_ready = thread.prospect is :ready(_)

  <button
    class="plain"
    class.choice={is_ready}
    class.barred={not is_ready}
    class.considered={aim.thread?.stripe == thread.stripe}
    class.hinted={hint.stripe == thread.stripe}
    aria-disabled={stage.is_busy or not is_ready}
    on.pointermove={aim.consider(thread.stripe)}
    on.pointerleave={aim.consider(none)}
    on.focus={aim.consider(thread.stripe)}
    on.blur={aim.consider(none)}
    on.click={play.pull(thread.stripe)}
  >
    <span class="swatch" style.background-color={thread.wool.color}></span>
    <span class="name">{thread.name}</span>
    match thread.prospect {
      :barred(obstacle) => <small>" {obstacle.words()}"</small>
      :ready(haul) => {
        if haul.harms_cardigan {
          <small class="danger">" ruins the cardigan"</small>
        } else if haul.falling > 0 {
          <small>" {haul.falling} fall"</small>
        }
        <b>" +{haul.gain}"</b>
      }
    }
  </button>
}
