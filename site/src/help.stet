// The rules, in the player's words.
import icons { Icon }
import widgets/dialog { Dialog }
import widgets/shortcuts
import ./keys
import ./rules/seabed { Material, deepest, highest, signed }
import ./scene

pub view Help(on.close) {
  <Dialog class="leaflet help light" aria-label="How to play" on.close={on.close()}>
    <header>
      <h2>"How to play"</h2>
      <button class="ghost icon" aria-label="Close" on.click={on.close()}>
        <Icon name={icons.x}/>
      </button>
    </header>
    <p>
      "Find every boat a home before your casts run out. Each cast lifts one tile by one step. "
      "Heights run from {signed(deepest)} to {highest}, and ground is dry from 1 up."
    </p>
    <p>
      "If a tile would stand too far above a neighbor, it drags that one up too, and so on. "
      "Arrows show what a cast would lift, and gold shows what would come out of the water. "
      "The outer ring has to stay under water, for the boats."
    </p>
    <Slopes/>
    <p>
      "A boat takes the shore that meets all its needs and is the shortest sail from its anchorage. It moves if a nearer one comes up, "
      "and leaves if you spoil its home. While it waits, its card is ticked for the shore that comes "
      "closest to suiting it, which has a marker with a question mark."
    </p>
    <p>
      "An anchor marks a harbor, a lagoon is bright green, and clay grows grass once it's dry. Win within par for three stars."
    </p>
    <p>
      "To make a level, open Levels and chart a sea. Shape its ground, put boats on the outer ring, and "
      "try it: your shortest win is its par. Once it's finished, it has a link to send to a friend. "
      "While Wide is on, Ground covers a tile and its neighbors at once."
    </p>
    <h3>"Keys"</h3>
    <p>
      "Move the hook, and then press Enter or Space to "
      if scene.mode == :charting { "use the tool." } else { "haul." }
    </p>
    <shortcuts.Sheet commands={keys.commands}/>
  </Dialog>
}

// A side view of the hill that each material makes.
pub view Slopes() {
  <figure class="slopes">
    <figcaption>"How far ground can stand above its neighbors"</figcaption>
    for material in Material.all {
      <div class="ground-{material.name}">
        <svg viewBox="0 0 70 28" aria-hidden="true">
          for column in 0..7 {
            height = 7 * max(4 - (column - 3).abs() * material.steepest, 0)
            <rect x={column * 10} y={28 - height} width="9.4" height={height} rx="1"/>
            if material == :clay and height > 0 {
              <rect class="turf" x={column * 10} y={28 - height} width="9.4" height="3" rx="1"/>
            }
          }
        </svg>
        <p><strong>{material.label}</strong>" {material.steepest.with_noun("step", "steps")}"</p>
      </div>
    }
  </figure>
}
