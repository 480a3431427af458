// The two ways to set 2027's sales, which are offered in several places on the page.
import ./charts/pad { Pad }
import ./rules/company { Plan }
import ./rules/shapes { Shape }
import ./sketch

pub view SalesPad() {
  <Pad
    class="sales-ink"
    label="Sales in 2027"
    scale={sketch.sales_scale}
    values={sketch.plan.map(sold => some(Int(sold)))}
    hint={if sketch.own_plan is none { "✎ Draw here" } else { "" }}
    on.begin={sketch.close_undo_step()}
    on.draw={sketch.draw_sales(value)}
  />
}

pub view Shapes() {
  <div class="shapes" role="group" aria-label="Shapes for 2027's sales">
    for shape in Shape.all { <Choice label={shape.label} plan={shape.plan()}/> }
    if sketch.own_plan is some(own) { <Choice label="My sketch" plan={own}/> }
  </div>
}

view Choice(label: Str, plan: Plan) {
  <button aria-pressed={sketch.plan == plan} on.click={sketch.use_plan(plan)}>
    <svg viewBox="0 0 12 5000" preserveAspectRatio="none" aria-hidden="true">
      for i, sold in plan key i {
        <rect x={i} y={5000 - sold} width="0.8" height={sold}/>
      }
    </svg>
    {label}
  </button>
}
