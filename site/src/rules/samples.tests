// Coasts that several modules' tests share.
import ./chart
import ./coast { Coast }
import ./hex { Tile, tile_at }

pub fn at(q: Int, r: Int) -> Tile { tile_at(q, r) else panic("off the chart") }

// In the west is a ring of land round a lagoon, with two forests and a wreck. In the east is a
// rocky cove, whose harbor opens to the north. In the south is a lone stack.
pub fn three_islands() -> Coast {
  text = """
         .. .. .. .. .. ..
        .. .. .. .. .. .. ..
       .. .. .. .. .. .. .. ..
      .. .. .. .. .. .. .. .. ..
     .. F1 F2 .. .. .. .. .. .. ..
    .. W1 .. C1 .. .. .. R1 r2 .. ..
     .. S1 C1 .. .. .. .. R1 R1 ..
      .. .. .. .. .. .. .. .. ..
       .. .. .. .. .. .. .. ..
        .. .. R3 .. .. .. ..
         .. .. .. .. .. ..
    """
  Coast(chart.parse(text) else panic("unreadable"))
}
