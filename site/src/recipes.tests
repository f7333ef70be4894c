import ./picture { Picture }
import ./studio { Studio }

test "a recipe gives the same brush whatever was on it" (recipe: Recipe) {
  var clean = Studio(Picture.blank(1, 1)), dirty = Studio(Picture.blank(1, 1))
  dirty.apply(:care(:dip(100, 100)))
  for care in recipe.steps() {
    clean.apply(:care(care))
    dirty.apply(:care(care))
  }

  expect clean.brush.loads == dirty.brush.loads and clean.brush.loads.soot() > 0
}
