// Everything that differs between the editions, in figures and in lists.
import widgets/tabs

import ../comparison { Side }
import ../library
import ./guide
import ./ledger { Ledger }
import ./rows
import ./tables { Changes, Guide }

table Topic     | label: Str {
  lacking       | "Missing from yours"
  lacking_trims | "Trimmed from yours"
  moved         | "Moved"
  extra         | "Only in yours"
  extra_trims   | "Trims only in yours"
  my_recaps     | "Your recaps"
  their_recaps  | "Their recaps"
  guide         | "Episode guide"
}

pub view Report() {
  var topic = Topic.lacking

  <section class="report" aria-label="What changed">
    <Ledger/>
    <tabs.Tabs
      id="topics"
      aria-label="Lists"
      items={Topic.all}
      selected={@topic}
      on.select={@topic = value}
    >
      view label(tab) { {tab.label} }
    </tabs.Tabs>
    <tabs.Panel id="topics"><TopicTable key={@topic.name} topic={@topic}/></tabs.Panel>
  </section>
}

view TopicTable(topic: Topic) {
  match topic {
    :lacking | :lacking_trims => <OnlyIn
      label={topic.label}
      side={:theirs}
      shows_trims={topic == :lacking_trims}
      elsewhere="The gap in yours"
      everything="Your edition has everything that theirs has"
    />
    :moved => <Changes
      label={topic.label}
      list={rows.moved(library.analysis)}
      side={:theirs}
      elsewhere="In yours"
      empty="No scene was moved."
    />
    :extra | :extra_trims => <OnlyIn
      label={topic.label}
      side={:mine}
      shows_trims={topic == :extra_trims}
      elsewhere="The gap in theirs"
      everything="Their edition has everything that yours has"
    />
    :guide => <Guide entries={guide.entries(library.analysis)}/>
    :my_recaps | :their_recaps => {
      side = if topic == :my_recaps { Side.mine } else { Side.theirs }
      <Changes
        label={topic.label}
        list={rows.recaps(library.analysis, side)}
        side={side}
        elsewhere="Original scene"
        empty="No recaps were found."
      />
    }
  }
}

// Trims are listed apart, so that they don't bury the dropped scenes.
view OnlyIn(label: Str, side: Side, shows_trims: Bool, elsewhere: Str, everything: Str) {
  live lack = rows.only_in(library.analysis, side)
  live empty = if shows_trims {
    "No trims were found."
  } else if @lack.trims.is_empty() {
    "{everything}."
  } else {
    "{everything}, apart from {@lack.trims.size.with_noun("trim", "trims")} in the next list."
  }

  <Changes
    label={label}
    list={if shows_trims { @lack.trims } else { @lack.places }}
    side={side}
    elsewhere={elsewhere}
    empty={@empty}
  />
}
