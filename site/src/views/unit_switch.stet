// The switch between centimeters and inches.
import ../measure
import ../rules/units { Unit }

pub view UnitSwitch() {
  <div class="units segmented" role="group" aria-label="Measure thread in">
    for unit in Unit.all {
      <button class="small" aria-pressed={unit == measure.unit} on.click={measure.choose(unit)}>
        {unit.label}
      </button>
    }
  </div>
}
