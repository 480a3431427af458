// A sketch of sales as a piece of a web address, such as "2200-2900-3600-…".
import ./cohort { Sales }
import ./company { Plan }

// Sales are drawn in steps of this many.
pub const sales_step = 50

pub fn write(plan: Plan) -> Text { plan.map(sold => "{sold}").join("-") }

// This is none unless the text is a plan that could have been drawn.
pub fn read(text: Str) -> Plan? {
  claim if result is some(plan) {
    every sold in plan { sold % 50 == 0 }
  }

  var plan = List<Sales>()
  for part in text.split('-') {
    sold = try Sales.of(try part.to_int())
    if sold % sales_step != 0 { return none }
    plan.push(sold)
  }

  Plan.of(plan)
}
