// The switch between centimeters and inches.
import ../bests
import ../commission_orders
import ../measure
import ../own_village
import ../rules/units { Unit }

pub view UnitSwitch() {
  // Switching saves no village, order or best.
  claim own_village.save never called
    and commission_orders.write never called
    and bests.save never called

  <div class="units segmented" role="group" aria-label="Measure thread in">
    for unit in Unit.all {
      <button class="small" aria-pressed={unit == measure.unit} on.click={measure.choose(unit)}>
        {unit.label}
      </button>
    }
  </div>
}
