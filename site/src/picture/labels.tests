import ../rules/campaign { levels }
import ../rules/voyage { Voyage }
import ./motion { Motion }

// The labels once everything has come to rest.
fn labels_of(voyage: Voyage, shows_heights: Bool = true) -> Labels {
  var motion = Motion(voyage.level)
  motion.skip(voyage, none)
  prospects = voyage.prospects()
  Labels(Frame { voyage, forecast: none, prospects, hinted: none, shows_heights, motion })
}

fn Labels.all(self) -> List<Label> { @heights + @anchors + @markers.map(marker => marker.label) }

fn Labels.is_clear(self, label: Label) -> Bool { @all().count(other => other.overlaps(label)) == 1 }

test "after the last level's solution, nothing hides boats 2 and 4 in their berth, or the anchor" {
  voyage = Voyage.replay(levels[9], levels[9].solution)
  expect (voyage.homes[1]?.berth, voyage.homes[3]?.berth) == (some(88), some(88))
  labels = labels_of(voyage)
  sails = labels.markers.filter(marker => marker.kind == :sail)
  expect labels.is_clear(each(sails[1].label, sails[3].label, labels.anchors[0]))
}
