// A key to the sheet's marks and keys.
import icons { Icon }

pub view Key() {
  <details class="panel key" open>
    <summary>"Reading the sheet"</summary>
    <dl>
      <dt class="figure recorded">"840"</dt><dd>"Recorded. Pick a cell and type."</dd>
      <dt class="figure projected">"852"</dt><dd>"Projected from the feeding table"</dd>
      <dt class="figure projected short">"860"</dt><dd>"No silo has enough of its size"</dd>
      <dt class="figure fasting">"fast"</dt><dd>"Select days and press " <kbd>"F"</kbd></dd>
      <dt class="figure planned_fast">"fast"</dt><dd>"Projected before a planned harvest"</dd>
      <dt class="figure recorded sample">"1420"</dt><dd>"A sample, typed as a weight"</dd>
      <dt><span class="mark"><Icon name={icons.anchor}/></span></dt>
      <dd>"A harvest. Click to open it."</dd>
      <dt><span class="mark planned"><Icon name={icons.calendar_clock}/></span></dt>
      <dd>"A planned harvest"</dd>
      <dt class="lane-sample">"12.4"</dt><dd>"Tonnes in a silo that evening"</dd>
    </dl>
  </details>
}
