// The player's preferences, which the browser keeps.
import storage

live heights = storage.slot("shows-heights", false)
live sound = storage.slot("has-sound", true)

pub live shows_heights = @heights.value
pub live has_sound = @sound.value

pub fn toggle_heights() { @heights.set(not @shows_heights) }

pub fn toggle_sound() { @sound.set(not @has_sound) }
