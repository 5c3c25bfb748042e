// The words in the sky, which give any hint, and say what a cast or an edit would do.
import ./scene

pub view Readout() {
  <p class="readout" role="status">
    if scene.hint is some(hint) { <span class="hint">{hint.advice()}</span> }
    if scene.preview is some(preview) {
      <strong>{scene.voyage.coast.describe(preview.aimed)}</strong>
      <span>{preview.summary()}</span>
    } else if scene.mode == :charting {
      <span class="for-mouse">
        "Point at a tile to see what the tool would do. Click to do it."
      </span>
      <span class="for-touch">"Tap a tile to see what the tool would do. Tap again to do it."</span>
    } else if scene.stage == :fishing and scene.hint is none {
      <span class="for-mouse">"Point at the seabed to see what would rise. Click to haul."</span>
      <span class="for-touch">"Tap the seabed to see what would rise. Tap again to haul."</span>
    }
  </p>
}
