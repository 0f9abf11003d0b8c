// The page that explains the game.
import extra/term_ui as ui
import extra/tui { Style }

const story = "Bring every hut and boat ashore before the thaw. None of them can be pushed, "
  + "so saw discs out of the ice and turn them."

const keys: List<(Text, Text)> = [
  ("←↑↓→ hjkl", "Walk. She saws each cell of the rim that she steps on."),
  ("1 2 3", "Plant the stake, with a rope of that length. Old cuts refreeze."),
  ("Space", "Saw the rim on firm ice, or else walk to the winch and haul a load."),
  ("z x", "Turn the disc under her: z counterclockwise, x clockwise."),
  ("u r", "Undo, or restart the lake."),
  ("n p", "Go to the next lake, or the previous one."),
  ("m", "List the lakes, with their scores, and pick one."),
  ("w", "Watch how the old keeper did it."),
]

const rules: List<(Text, Text)> = [
  ("Discs", "turn once the whole rim is cut, if they hold no rock or shore."),
  ("Huts", "can't be sawn under, so they ride inside the rim."),
  ("Holes", "need no sawing. They turn with the disc, like everything on it."),
  ("Boats", "float in their own holes, and she can walk across them."),
  ("Thin ice", "bears her once, and sinks when she steps off."),
  ("Winches", "haul in what's on their green hook when she steps onto them."),
  ("Squares", "are light or dark, and no turn takes a load from one to the other."),
  ("Days", "pass when she plants the stake after turning a disc."),
]

pub fn show(strong: Style) {
  ui.column(gap: 1, padding: (1, 0), () => {
    ui.label("Circles in the Lake", style: strong)
    ui.text(story)
    show_list(keys, strong)
    show_list(rules, strong)
    ui.label("Press any key to go back.")
  })
}

fn show_list(entries: [(Text, Text)], strong: Style) {
  ui.column(() => {
    for (term, meaning) in entries {
      ui.row(() => {
        ui.label(term, style: strong, width: :fixed(11))
        ui.label(meaning)
      })
    }
  })
}
