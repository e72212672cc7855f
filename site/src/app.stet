import widgets/dialog
import widgets/toasts
import widgets/tooltips
import ./height_chart { HeightChart }
import ./outcome { Figures }
import ./planner
import ./plot_form { PlotForm }
import ./sawtooth_panel { SawtoothPanel }
import ./sliders { AssumptionSliders, LimitSliders }
import ./timber_panel { TimberPanel }
import ./timelines { Timelines }
import ./today_form { TodayForm }
import ./toolbar { Toolbar }
import ./wording
import ./year_panel { YearPanel }

view Page() {
  <div class="page" on.keydown={toolbar.press(event)}>
    <Masthead/>
    if planner.is_unreadable {
      <p class="alert warning unreadable" role="alert">
        "The plan that was saved in this browser couldn't be read, so this is the example stand."
      </p>
    }
    <main>
      <Figures/>
      <section class="panel sawtooth"><SawtoothPanel/></section>
      <section class="panel year"><YearPanel/></section>
      <Setup/>
      <section class="panel decades">
        <h2>"Over the decades"</h2>
        <p class="hint">
          "The dashed line is the same stand, "
          "{wording.baseline_phrase}. "
          "Click a chart to look at that year."
        </p>
        <Timelines/>
      </section>
      <section class="panel timber"><TimberPanel/></section>
    </main>
    <footer class="caveat">
      "This is a simple model of a stand whose trees are all one age. "
      "Its starting numbers are plausible for planted cedar, but aren't fitted to any real forest, "
      "so check them against your own stands before you fell anything. "
      "Slender trunks are flagged, but no storm damage is counted."
    </footer>
    <dialog.ConfirmDialog/>
    <toasts.ToastList/>
    <tooltips.Tooltips/>
  </div>
}

view Masthead() {
  <header class="masthead">
    <img src="/icon.svg" alt="" width="44" height="44"/>
    <hgroup>
      <h1>"Cedar Thinning Sawtooth"</h1>
      <p>"Fell some trees so that the others thicken. When, and how many?"</p>
    </hgroup>
    <Toolbar/>
  </header>
}

view Setup() {
  <div class="setup">
    <section class="panel">
      <h2>"Plot count"</h2>
      <p class="hint">
        "Count every tree that was planted in a sample plot, with stumps and dead ones."
      </p>
      <PlotForm/>
    </section>
    <section class="panel">
      <h2>"The stand today"</h2>
      <TodayForm/>
    </section>
    <section class="panel heights">
      <h2>"Height growth"</h2>
      <p class="hint">"Drag the points to your trees' height, in meters."</p>
      <HeightChart/>
    </section>
    <section class="panel">
      <h2>"Your limits"</h2>
      <LimitSliders/>
    </section>
    <section class="panel">
      <h2>"Growth assumptions"</h2>
      <AssumptionSliders/>
    </section>
  </div>
}
