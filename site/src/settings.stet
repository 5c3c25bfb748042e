// The player's preferences, which are kept between visits.
import storage

live heights = storage.slot("shows-heights", false)

pub live shows_heights = @heights.value

pub fn toggle_heights() { @heights.set(not @shows_heights) }
