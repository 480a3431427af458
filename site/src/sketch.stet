// What the reader has drawn, and the company that follows from it.
import ./rules/company { Company, Plan }
import ./rules/measures { Measure }
import ./rules/shapes { Shape }

pub var plan: Plan = Shape.cool_off.plan()

// Every one of this company's mattresses is sound.
pub live company = Company(@plan)
pub live headlines = Measure.headline.readings(@company)
