// The frames that several modules' tests share.
import ../rules/voyage { Voyage }
import ./motion { Motion }
import ./picture { Frame }

// Looks at the frame in which everything has come to rest.
pub fn at_rest<T: Owned>(voyage: Voyage, shows_heights: Bool, look: fn(Frame) -> T) -> T {
  var motion = Motion(voyage.level)
  motion.skip(voyage, none)
  prospects = voyage.prospects()
  look(Frame { voyage, preview: none, prospects, hinted: none, shows_heights, motion })
}
