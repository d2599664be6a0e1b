import widgets/tooltips

import ./editor
import ./library
import ./report/report { Report }
import ./stage/stage { Stage }
import ./translator { Translator }

view Page() {
  <main class="dark">
    <header class="masthead">
      <hgroup>
        <h1>"Two Cuts of One Drama"</h1>
        <p><cite>{library.title}</cite> ", matched by the rhythm of its shots"</p>
      </hgroup>
      <editor.SeriesButtons/>
    </header>
    <Translator/>
    <Stage/>
    <Report/>
    <tooltips.Tooltips/>
  </main>
}
