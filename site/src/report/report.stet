// Everything that differs between the editions, in figures and in lists.
import widgets/tabs

import ../comparison { Side }
import ../library
import ./guide
import ./ledger { Ledger }
import ./rows
import ./tables { Changes, Guide }

table Topic    | label: Str {
  lacking      | "Missing from yours"
  moved        | "Moved"
  extra        | "Only in yours"
  my_recaps    | "Your recaps"
  their_recaps | "Their recaps"
  guide        | "Episode guide"
}

pub view Report() {
  var topic = Topic.lacking

  <section class="report" aria-label="What changed">
    <Ledger/>
    <tabs.Tabs
      id="topics"
      aria-label="Lists"
      items={Topic.all}
      selected={@topic}
      on.select={@topic = value}
    >
      view label(tab) { {tab.label} }
    </tabs.Tabs>
    <tabs.Panel id="topics"><TopicTable key={@topic.name} topic={@topic}/></tabs.Panel>
  </section>
}

view TopicTable(topic: Topic) {
  match topic {
    :lacking => <Changes
      label={topic.label}
      list={rows.only_in(library.analysis, :theirs)}
      side={:theirs}
      elsewhere="The gap in yours"
      empty="Your edition has everything that theirs has."
    />
    :moved => <Changes
      label={topic.label}
      list={rows.moved(library.analysis)}
      side={:theirs}
      elsewhere="In yours"
      empty="No scene was moved."
    />
    :extra => <Changes
      label={topic.label}
      list={rows.only_in(library.analysis, :mine)}
      side={:mine}
      elsewhere="The gap in theirs"
      empty="Their edition has everything that yours has."
    />
    :guide => <Guide entries={guide.entries(library.analysis)}/>
    :my_recaps | :their_recaps => {
      side = if topic == :my_recaps { Side.mine } else { Side.theirs }
      <Changes
        label={topic.label}
        list={rows.recaps(library.analysis, side)}
        side={side}
        elsewhere="Original scene"
        empty="No recaps were found."
      />
    }
  }
}
