// Ways to load the brush that are known to work well.
import ./brush { Brush, Care }
import ./ink { Percent }

pub table Dish | label: Str | strength: Percent {
  water        | "Water"    | 0
  pale         | "Pale"     | 4
  gray         | "Gray"     | 11
  black        | "Black"    | 100
}

pub table Recipe | label: Str | dish: Dish | depth: Percent | radius: Int {
  cloud          | "Cloud"    | :pale      | 100            | 80
  rain           | "Rain"     | :gray      | 44             | 60
  line           | "Line"     | :black     | 70             | 12
}

pub fn Recipe.steps(self) -> List<Care> {
  var steps: List<Care> = [:wipe, :dip(@depth, @dish.strength)]
  if self == :cloud { steps.push(:touch(:bottom)) }
  steps
}

pub fn Recipe.brush(self) -> Brush {
  var brush = Brush.dry()
  for care in @steps() { brush.care(care) }
  brush
}
