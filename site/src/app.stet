import widgets/toasts
import widgets/tooltips

import ./comparison { Side }
import ./editor
import ./library
import ./report/report { Report }
import ./stage/stage { Stage }
import ./translator { Translator }
import ./wording

view Page() {
  <main class="dark">
    <header class="masthead">
      <hgroup>
        <h1>"Two Cuts of One Drama"</h1>
        <p>
          <cite>{library.title}</cite>
          if library.is_invented { ", an invented series" }
          ", matched by the rhythm of its shots"
        </p>
      </hgroup>
      <editor.SeriesButtons/>
    </header>
    <TimingWarnings/>
    <Translator/>
    <Stage/>
    <Report/>
    <footer class="colophon">
      "An editor's cuts are like a fingerprint. A handful of shot lengths in a row is enough to find a scene among thousands, even when it's played a little faster. Lengths are all that this page sees, so it can miss a recap made of very short clips, and the edge of a gap can be off by a shot."
    </footer>
    <toasts.ToastList/>
    <tooltips.Tooltips/>
  </main>
}

view TimingWarnings() {
  live coarse = Side.all.filter(side => library.analysis.classed(side).listed.is_in_whole_seconds())

  if not @coarse.is_empty() {
    <div class="timing stack">
      for side in @coarse {
        <p class="alert warning" role="status">{wording.timed_in_whole_seconds(side)}</p>
      }
    </div>
  }
}
