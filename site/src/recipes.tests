import ./helpers { dipped }

test "a recipe gives the same ink whatever was on the brush" (recipe: Recipe) {
  var dirty = dipped(100)
  for care in recipe.steps() { dirty.care(care) }
  expect dirty.loads == recipe.brush().loads and dirty.loads.soot() > 0
}
