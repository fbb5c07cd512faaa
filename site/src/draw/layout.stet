// Where things go in the window. The page's styles decide, and the canvas lies under all of it.
import shading { Camera2d, Vec2 }
import ../world/continent

// A square in the window, in CSS pixels.
pub data Square { center: Vec2, side: F32 }

pub data Layout { window: Vec2, map: Square }

// The part of the world that the whole window shows, in miles.
pub fn Layout.map_camera(self) -> Camera2d {
  miles_per_pixel = continent.size / @map.side
  corner = @map.center - Vec2 { x: @map.side, y: @map.side } / 2
  Camera2d { top_left: corner * -miles_per_pixel, size: @window * miles_per_pixel }
}
