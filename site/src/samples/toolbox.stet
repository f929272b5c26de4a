// The tools of an imaginary modeling program. `seconds` is how long a use typically takes, and
// `miss` is the chance that the architect isn't happy with it.

pub table Part | title: Str     | tool: Str      | seconds: F64 | miss: F64 {
  grid         | "Grid"         | "Grid Line"    | 12.0         | 0.03
  slab         | "Slab"         | "Floor Slab"   | 60.0         | 0.2
  wall         | "Wall"         | "Wall"         | 30.0         | 0.12
  column       | "Column"       | "Column"       | 14.0         | 0.05
  door         | "Door"         | "Door"         | 22.0         | 0.2
  window       | "Window"       | "Window"       | 20.0         | 0.12
  glazing      | "Curtain wall" | "Curtain Wall" | 55.0         | 0.4
  stair        | "Stair"        | "Stair Sketch" | 115.0        | 0.84
  roof         | "Roof"         | "Roof Outline" | 95.0         | 0.72
  shelf        | "Shelf"        | "Furniture"    | 16.0         | 0.06
  desk         | "Table"        | "Furniture"    | 18.0         | 0.12
  bench        | "Bench"        | "Furniture"    | 24.0         | 0.12
  tree         | "Tree"         | "Planting"     | 20.0         | 0.2
}

pub table Setting | tool: Str      | property: Str   | unit: Str | usual: Int | seconds: F64 | miss: F64 {
  height          | "Properties"   | "height"        | " cm"     | 320        | 20.0         | 0.08
  width           | "Properties"   | "width"         | " cm"     | 110        | 18.0         | 0.1
  layers          | "Layer Editor" | "thickness"     | " mm"     | 300        | 42.0         | 0.12
  join            | "Wall Join"    | "join angle"    | "°"       | 45         | 28.0         | 0.42
  offset          | "Align"        | "offset"        | " mm"     | 150        | 22.0         | 0.12
  mullions        | "Mullion Grid" | "spacing"       | " cm"     | 150        | 62.0         | 0.78
  railing         | "Railing"      | "rail height"   | " cm"     | 100        | 55.0         | 0.7
  slope           | "Roof Slope"   | "slope"         | "°"       | 18         | 58.0         | 0.7
  finish          | "Material"     | "gloss"         | "%"       | 40         | 30.0         | 0.1
  dimension       | "Dimension"    | "dimension gap" | " mm"     | 500        | 45.0         | 0.1
  fire_rating     | "Schedule"     | "fire rating"   | " min"    | 60         | 40.0         | 0.05
  cost            | "Schedule"     | "cost"          | " €"      | 2000       | 45.0         | 0.08
  tag             | "Tag"          | "leader length" | " mm"     | 400        | 36.0         | 0.14
  carbon          | "Carbon Count" | "carbon"        | " kg"     | 600        | 42.0         | 0.06
}

pub table settings_of(part: Part) -> List<Setting> {
  :grid            => [:offset]
  :slab            => [:layers, :finish]
  :wall            => [:height, :layers, :join, :finish]
  :door or :window => [:width, :height, :offset]
  :glazing         => [:height, :mullions]
  :stair           => [:width, :railing]
  :roof            => [:slope, :layers]
  :tree            => [:height]
  else             => [:height, :offset, :finish]
}
