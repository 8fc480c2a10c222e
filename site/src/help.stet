// The keyboard's shortcuts, and the sheet that explains the factory.
import widgets/dialog
import widgets/shortcuts { Command }
import ./controls
import ./tools { Tool }

type Action = choose(Tool) | report | pause | tour

const commands: List<Command<Action>> = [
  Command { id: Action.choose(:look), label: "Look around", keys: "1" },
  Command { id: Action.choose(:arms), label: "Place arms", keys: "2" },
  Command { id: Action.choose(:reverse), label: "Reverse belts", keys: "3" },
  Command { id: Action.choose(:reroute), label: "Reroute belts", keys: "4" },
  Command { id: Action.choose(:paint), label: "Paint the display", keys: "5" },
  Command { id: Action.choose(:hoppers), label: "Set the hoppers", keys: "6" },
  Command { id: Action.report, label: "Open or close the line report", keys: "r" },
  Command { id: Action.pause, label: "Pause or play", keys: "p" },
  Command { id: Action.tour, label: "Start or stop the tour", keys: "t" },
]

var listener = shortcuts.Listener()

pub fn press_key(event: KeyEvent) {
  pressed = @listener.press(event, commands) else return
  match pressed {
    :choose(tool) => controls.choose_tool(tool)
    :report => controls.toggle_drawer(:report)
    :pause => controls.toggle_pause()
    :tour => controls.toggle_tour()
  }
}

pub view HelpDialog(on.close) {
  <dialog.Dialog aria-label="How it works" on.close={on.close()}>
    // The focus would otherwise start on Close, and scroll a small window to the end.
    <h2 tabindex="-1" autofocus>"How it works"</h2>
    <p>
      "Each box is one tile of a picture, so it needs its own assortment. An arm claims a sweet and "
      "a matching hollow, but only if it can reach both in time. Missed sweets come around again."
    </p>
    <p>
      "A hollow that's still empty at the end of its line glows on the display. The third line "
      "opens short of arms. Can you close its gaps, and then see how few arms the factory needs?"
    </p>
    <p>
      "When you paint or wipe a tile whose newest box has ridden for less than 30 seconds of factory "
      "time, that box takes the change at once and gets a pink rim. Hollows that are filled, or that "
      "an arm has claimed, stay as they are. If the box then doesn't match the tile, or there's no "
      "such box, a new one is rushed. A tile that's already waiting keeps its place in the queue."
    </p>
    <p>
      "With Hoppers in hand, tap a hopper or step to it in the panel, and choose its recipe. It makes "
      "only those kinds, and shows a vat for each. While Melt is on it glows, and melts every other "
      "kind that passes under it, unless an arm has claimed the sweet. Give to all copies its recipe "
      "and Melt to all eight."
    </p>
    <p>
      "With Reverse, Reroute or Hoppers in hand, each loop of belt has a color of its own, and arrows "
      "show which way it runs. A hopper only feeds the loop that it stands on."
    </p>
    <p>
      "Report lists the lines from the top, with their arms and the gaps that they left in the last "
      "minute. A kind is cut off from a line if a box there needs it, but no new one could ride from "
      "a hopper to that line's arms without being melted. Change a recipe, a route or the arms."
    </p>
    <p>
      "This browser keeps your paint, arms, routes and recipes for your next visit, until you "
      "start over. If another tab has changed them meanwhile, this one asks before it keeps its own."
    </p>
    <shortcuts.Sheet commands={commands}/>
    <p>
      "While the picture has the focus, the arrow keys move it, + and − zoom, and Enter uses your "
      "tool at the ring in its middle."
    </p>
    <button on.click={on.close()}>"Close"</button>
  </dialog.Dialog>
}
