// The totals: what your edition lacks, and how each edition's shots were classed.
import ../clock
import ../comparison { Side }
import ../library
import ../passages { Passage }
import ../tally { Tally }
import ../wording { Tone }

live theirs = tally.of(library.analysis.classed(:theirs))
live mine = tally.of(library.analysis.classed(:mine))

pub view Ledger() {
  live gaps = counted(library.analysis.passages(:theirs))

  <div class="ledger">
    <hgroup>
      <h2>
        if @theirs.matched.shots == 0 {
          "These lists have no rhythm in common."
        } else if @gaps.is_empty() {
          "Your edition lacks nothing."
        } else {
          "Your edition lacks "
          <em class="tone-lacking">{clock.duration(@theirs.unmatched.time)}</em>
          ", in {@gaps.join(" and ")}."
        }
      </h2>
      <p class="muted">
        if @theirs.matched.shots == 0 {
          "A match needs several shots in a row, of varied lengths, timed to a tenth of a second."
        } else {
          "{speed(@theirs.matched.time, @mine.matched.time)} Recaps aren't counted as missing, or as new."
        }
      </p>
    </hgroup>
    <Classes side={:theirs} totals={@theirs}/>
    <Classes side={:mine} totals={@mine}/>
  </div>
}

// Counts the places and the trims, as in "1 place", and leaves out a count of zero.
fn counted(all: [Passage]) -> List<Text> {
  (places, trims) = (all.count(it => it.kind == :unique), all.count(it => it.kind == :trim))
  var counts = List<Text>()
  if places > 0 { counts.push(places.with_noun("place", "places")) }
  if trims > 0 { counts.push(trims.with_noun("trim", "trims")) }
  counts
}

fn speed(their_time: Int, my_time: Int) -> Text {
  percent = (F64(their_time) / F64(my_time) - 1.0) * 100.0
  if percent.abs() < 0.05 { return "The two play at the same speed." }
  "It plays {percent.abs().to_fixed(1)}% {if percent > 0.0 { "faster" } else { "slower" }} than your friends'."
}

view Classes(side: Side, totals: Tally) {
  live classes = [
    ("Matched", Tone.shared, totals.matched),
    ("Repeated", Tone.recap, totals.repeated),
    ("Unmatched", wording.tone(side, :unique), totals.unmatched),
  ]
  live shot_count = library.analysis.classed(side).listed.shot_count()

  <div class="classes {side.name}">
    <h3>"{side.title} " <small>{@shot_count.with_noun("shot", "shots")}</small></h3>
    <div class="meter">
      for i, (_, tone, amount) in @classes key i {
        <span
          class="tone-{tone.name}"
          style.width="{F64(amount.shots) / F64(@shot_count) * 100.0}%"
        ></span>
      }
    </div>
    <dl>
      for i, (name, tone, amount) in @classes key i {
        <div class="tone-{tone.name}">
          <dt>{name}</dt>
          <dd class="count">{amount.shots.with_commas()}</dd>
          <dd>{clock.duration(amount.time)}</dd>
        </div>
      }
    </dl>
  </div>
}
