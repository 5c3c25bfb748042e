// Paints one frame, from the back to the front.
import browser
import ../rules/coast { Coast }
import ../rules/hex { all_tiles }
import ./backdrop { draw_backdrop, draw_waves }
import ./layout { Camera, center, sea_level }
import ./paint { Pen, fill, trace_hexagon, white }
import ./terrain { draw_risen, draw_sunken }

pub fn draw(pen: Pen, camera: Camera, coast: Coast, time: F64) {
  pen.save()
  pen.translate(camera.origin().x, camera.origin().y)
  pen.scale(camera.scale(), camera.scale())
  pen.line_cap = :round
  pen.line_join = :round
  draw_backdrop(pen, camera, time)
  seabed = coast.seabed
  for tile in all_tiles {
    draw_sunken(pen, tile, seabed.grounds[tile], F64(seabed.heights[tile]))
  }

  draw_waves(pen, time)
  for tile in all_tiles {
    if not seabed.is_land(tile) { continue }
    trace_hexagon(pen, center(tile), size: 1.15 + 0.04 * (time * 1.6 + center(tile).x * 0.02).sin())
    fill(pen, white.css(0.55))
  }

  for tile in all_tiles {
    if seabed.is_land(tile) {
      draw_risen(pen, tile, seabed.grounds[tile], F64(seabed.heights[tile]))
    }
  }

  pen.restore()
}
