// Some years of sales to start a sketch from.
import ./company { Plan }
import ./link { sales_step }

pub table Shape | label: Str {
  cool_off      | "Boom, then cool"
  level_off     | "Level off"
  keep_climbing | "Keep climbing"
  holidays      | "Holiday rushes"
}

pub table Shape.plan(self) -> Plan {
  :cool_off      => [2200, 2900, 3600, 4100, 4200, 4100, 3400, 2600, 2100, 1900, 1900, 1900]
  :level_off     => [2250, 3000, 3500, 3500, 3500, 3500, 3500, 3500, 3500, 3500, 3500, 3500]
  :keep_climbing => [1800, 2000, 2200, 2400, 2650, 2900, 3200, 3500, 3850, 4200, 4600, 5000]
  :holidays      => [1800, 3400, 2000, 2000, 4400, 2200, 3200, 2200, 4000, 2200, 5000, 2600]
}

// A shape could have been drawn by hand. Otherwise its link would be refused.
claim every shape: Shape {
  every sold in shape.plan() { sold % sales_step == 0 }
}
