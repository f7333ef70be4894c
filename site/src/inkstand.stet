// The dishes, the cloth and the other controls that get the brush ready.
import ./brush { Side }
import ./easel
import ./ink { Percent }
import ./recipes { Dish, Recipe }

const smallest_radius = 3
const largest_radius = 120

pub var depth: Percent = Recipe.cloud.depth
pub var radius = Recipe.cloud.radius

var is_refilling = false

pub fn follow(recipe: Recipe) {
  @depth = recipe.depth
  @radius = recipe.radius
  for care in recipe.steps() { easel.act(:care(care)) }
}

pub fn resize(step: Int) {
  @radius = (@radius + step).clamp(smallest_radius, largest_radius)
}

fn dip(dish: Dish) { easel.act(:care(:dip(@depth, dish.strength))) }

fn set_refilling(is_on: Bool) {
  @is_refilling = is_on
  easel.send(:set_refilling(is_on))
}

pub view Inkstand() {
  <fieldset>
    <legend>"Load it for"</legend>
    <div class="choices">
      for recipe in Recipe.all {
        <button on.click={follow(recipe)}>{recipe.label}</button>
      }
    </div>
  </fieldset>
  <fieldset>
    <legend>"Or dip it yourself"</legend>
    <div class="slider">
      <label for="depth">"Depth"</label>
      <input id="depth" type="range" min="10" max="100" value={edit @depth}/>
      <span>"{@depth}%"</span>
    </div>
    <div class="choices">
      for dish in Dish.all {
        <button class="plain pot" aria-label="Dip in {dish.name}" on.click={dip(dish)}>
          <span class="dish dish-{dish.name}"></span>
          {dish.label}
        </button>
      }
    </div>
  </fieldset>
  <fieldset>
    <legend>"Touch one side in black"</legend>
    <div class="choices">
      for side in Side.all {
        <button
          class="side-touch"
          aria-label="Touch the {side.name} in black"
          on.click={easel.act(:care(:touch(side)))}
        >
          <span class="moon moon-{side.name}"></span>
          {side.label}
        </button>
      }
    </div>
  </fieldset>
  <div class="choices">
    <button on.click={easel.act(:care(:blot))}>"Blot half"</button>
    <button on.click={easel.act(:care(:wipe))}>"Wipe dry"</button>
    <button on.click={easel.act(:care(:stir))}>"Stir"</button>
  </div>
  <div class="slider">
    <label for="size">"Size"</label>
    <input id="size" type="range" min={smallest_radius} max={largest_radius} value={edit @radius}/>
    <span>"{@radius}"</span>
  </div>
  <label>
    <input
      type="checkbox"
      role="switch"
      checked={@is_refilling}
      on.change={set_refilling(checked)}
    />
    "Load it again after each stroke"
  </label>
}
