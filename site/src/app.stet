import ./panel { Choices, Controls, Gauge }
import ./play
import ./scene { Scene }

view Page() {
  <div class="page">
    <header><h1>"The Kite That " <em>"Unravels"</em></h1></header>
    <main>
      <hgroup><h2>{play.level.title}</h2><p>{play.level.note}</p></hgroup>
      <div class="picture"><Scene/></div>
      <Gauge/>
      <Controls/>
      <Choices/>
    </main>
  </div>
}
