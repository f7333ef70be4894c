import ./picture { Picture, tile_size }

pub fn shade_at(picture: Picture, x: Int, y: Int) -> u8 {
  tile = y / tile_size * picture.columns + x / tile_size
  picture.tiles[tile].value[y % tile_size * tile_size + x % tile_size]
}
