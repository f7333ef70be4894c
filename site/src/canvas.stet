// Puts a picture on a canvas.
import browser
import ./picture { Picture, tile_size }

pub fn draw_tiles(canvas: HTMLCanvasElement, picture: Picture, tiles: [Int]) {
  pen = canvas.get_context("2d") else return
  if canvas.width != picture.width() or canvas.height != picture.height() {
    canvas.width = Int(picture.width())
    canvas.height = Int(picture.height())
  }

  image = pen.create_image_data(tile_size, tile_size)
  for tile in tiles {
    (left, top) = picture.corner(tile)
    image.data.update((edit pixels) => picture.color(tile, edit pixels))
    pen.put_image_data(image, Int(left), Int(top))
  }
}
