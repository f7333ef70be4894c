// Puts a picture on a canvas.
import browser
import ./picture { Picture, tile_size }

// How often the browser has wiped a canvas, as it does when its graphics have to start again.
// Whatever draws on one has to draw all of it afresh when this changes.
pub var wipes = 0

pub fn count_wipes_in(page: HTMLElement) {
  // The event doesn't bubble, so it's caught on its way down.
  page.on_contextrestored(_ => @wipes += 1, capture: true)
}

pub fn draw_tiles(canvas: HTMLCanvasElement, picture: Picture, tiles: [Int]) {
  pen = canvas.get_context("2d") else return
  if canvas.width != picture.width() or canvas.height != picture.height() {
    canvas.width = Int(picture.width())
    canvas.height = Int(picture.height())
  }

  image = pen.create_image_data(tile_size, tile_size)
  for tile in tiles {
    (left, top) = picture.corner(tile)
    image.data.update((edit pixels) => picture.color(tile, edit pixels))
    pen.put_image_data(image, Int(left), Int(top))
  }
}
