import ./parts/sheet { Sheet }
import ./rules/division { Problem }
import ./rules/layout { Layout }
import ./rules/work { model_lines }

const sample = Problem { dividend: 1289, divisor: 23 }

view Page() {
  <main class="flow narrow" style.--square="2rem">
    for layout in Layout.all {
      <Sheet layout={layout} problem={sample} lines={model_lines(sample)} spotlight={1}/>
    }
  </main>
}
