// The rules in the player's words, and the keyboard shortcuts.
import widgets/dialog
import widgets/shortcuts { Command }

pub type Shortcut = undo | restart | hint | help

pub const commands: List<Command<Shortcut>> = [
  Command { id: :undo, label: "Undo", keys: "u" },
  Command { id: :restart, label: "Restart", keys: "r" },
  Command { id: :hint, label: "Hint", keys: "h" },
  Command { id: :help, label: "How to play", keys: "?" },
]

pub view Help(on.close) {
  <dialog.Dialog aria-label="How to play" on.close={on.close()}>
    <h2 tabindex="-1" autofocus>"How to play"</h2>
    <p>
      "The kite wants the cloud, but its string is far too short. " "Steal the rest from the washing, in as few thefts as you can."
    </p>
    <ul>
      <li>
        <b>"Pull a loose thread"</b>" to unravel its stripe. Each stitch adds one length of string."
      </li>
      <li>
        <b>"Stay in the light."</b>
        " The dashed ring is the end of the string, and knitting blocks whatever is behind it."
      </li>
      <li>
        <b>"Knitting falls"</b>
        " when no chain of stitches joins it to a clothespin. Fallen wool is lost."
      </li>
      <li><b>"Lighter lines spring up,"</b>" and carry their threads with them."</li>
      <li>
        <b>"Spare the pink cardigan."</b>
        " It’s Grandmother’s favorite, and mustn’t be unraveled or dropped."
      </li>
      <li>
        <b>"Give a stripe back"</b>
        " by pressing it under “Stolen so far”, which keeps your other thefts, as long as they could all have been made without it."
      </li>
    </ul>
    <p>
      "You win when the string can run straight to the middle of the cloud. " "Par is the fewest thefts that can do it, and earns three stars."
    </p>
    <p>
      <b>"Fresh washing"</b>
      " has a Light, a Full and a Heavy load for each number up to 999999. "
      "Press Today for the day’s number, or type any other. "
      "Each yard is the same for everyone, so copy its link and compare with a friend. "
      "Its stars don’t count toward washday’s."
    </p>
    <shortcuts.Sheet commands={commands}/>
    <footer><button class="primary" on.click={on.close()}>"Let’s fly"</button></footer>
  </dialog.Dialog>
}
