import ./sawtooth_chart { SawtoothChart }

view Page() {
  <div class="page">
    <header class="masthead">
      <img src="/icon.svg" alt="" width="44" height="44"/>
      <hgroup>
        <h1>"Cedar Thinning Sawtooth"</h1>
        <p>"Fell some trees so that the others thicken. When, and how many?"</p>
      </hgroup>
    </header>
    <main>
      <section class="panel sawtooth">
        <h2>"The sawtooth"</h2>
        <SawtoothChart/>
      </section>
    </main>
  </div>
}
