// The series that's open, which is the invented one or someone's own.
import json { Json }
import storage

import ./analysis { Analysis }
import ./comparison { Side }
import ./sample/plot
import ./sample/studio
import ./shot_list

pub data Lists is Json { title: Text = "", theirs: Text = "", mine: Text = "" }

pub fn Lists.of(self, side: Side) -> edit Text {
  if side == :theirs { @theirs } else { @mine }
}

// Someone's own lists are kept even while they look at the invented series. `draft` has their
// changes since those were matched, which may not be readable yet.
data Saved is Json { lists: Lists = Lists {}, is_open: Bool = false, draft: Lists? = none }

data Opened { title: Text, analysis: Analysis, is_invented: Bool }

live saved = storage.slot("lists", Saved {})

// This doesn't follow `saved`, so that another tab can't swap the series under someone's eyes.
var opened = first_opened()

pub live title = @opened.title
pub live analysis = @opened.analysis
pub live is_invented = @opened.is_invented

// This does follow `saved`, so that no tab can put back an older copy.
pub live draft = @saved.value.draft else @saved.value.lists
pub live can_discard_draft = @saved.value.lists != Lists {} and @draft != @saved.value.lists

fn first_opened() -> Opened {
  if not @saved.value.is_open { return invented() }
  own(@saved.value.lists) catch _ { invented() }
}

fn own(lists: Lists) -> Opened {
  name = if lists.title.is_blank() { "Your series" } else { lists.title.trim() }
  Opened { title: name, analysis: analyze(lists), is_invented: false }
}

fn invented() -> Opened {
  analyzed = analyze(invented_lists()) catch e { panic("{e.message()}") }
  Opened { title: plot.title, analysis: analyzed, is_invented: true }
}

fn analyze(lists: Lists) -> Analysis {
  Analysis(shot_list.read(lists.theirs), shot_list.read(lists.mine))
}

pub fn invented_lists() -> Lists {
  series = studio.produce(plot.seed)
  Lists { title: plot.title, theirs: series.original_list(), mine: series.recut_list() }
}

pub fn set_draft(lists: Lists) { @saved.change(it => it.draft = lists) }

pub fn set_title(text: Str) { set_draft(Lists { ..@draft, title: text }) }

pub fn set_list(side: Side, text: Str) {
  var lists = copy @draft
  lists.of(side) = text
  set_draft(lists)
}

pub fn discard_draft() { @saved.change(it => it.draft = none) }

// Fails, and changes nothing, if either list can't be read.
pub fn open_draft() {
  lists = @draft
  @opened = own(lists)
  @saved.set(Saved { lists, is_open: true })
}

pub fn open_invented() {
  @opened = invented()
  @saved.change(it => it.is_open = false)
}
