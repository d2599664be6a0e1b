// The dialog in which someone gives their own lists of shot lengths.
import icons { Icon }
import uploads
import widgets/dialog

import ./clock
import ./comparison { Side }
import ./library
import ./marker
import ./shot_list
import ./wording

const example =
  "Episode 1\n# The ferry\n4.2 1.75 3.04 12.5 2.08\n6.33 0.92 5.1 …\n\nEpisode 2\n3.6 2.25 8.04 …"

var is_editing = false

pub view SeriesButtons() {
  <div class="row">
    if not library.is_invented {
      <button
        class="ghost"
        on.click={
          library.open_invented()
          marker.start_over()
        }
      >
        "Show the invented series"
      </button>
    }
    <button on.click={@is_editing = true}>
      <Icon name={icons.list_video}/>
      if library.is_invented { "Use your own lists" } else { "Edit your lists" }
    </button>
  </div>
  if @is_editing { <Editor/> }
}

view Editor() {
  var has_tried = false

  fn match_lists() {
    @has_tried = true
    library.open_draft() catch _ { return }
    marker.start_over()
    @is_editing = false
  }

  <dialog.Dialog class="editor" aria-label="Your own lists" on.close={@is_editing = false}>
    <form on.submit={match_lists()}>
      <h2>"Your own lists"</h2>
      <p class="muted">
        "List how long each shot lasts, in seconds, to a tenth or finer. Begin each episode with a line such as "
        <code>"Episode 2"</code>
        ". A line that begins with " <code>"#"</code>
        " names the scene that follows. The lists stay in this browser."
      </p>
      <label>
        "Title"
        <input
          placeholder="Your series"
          value={library.draft.title}
          on.input={library.set_title(value)}
        />
      </label>
      <div class="lists">
        <ListField side={:theirs} is_required={@has_tried}/>
        <ListField side={:mine} is_required={@has_tried}/>
      </div>
      <footer>
        if library.can_discard_draft {
          <button type="button" class="ghost fill" on.click={library.discard_draft()}>
            "Discard your changes"
          </button>
        }
        if library.draft.theirs.is_blank() and library.draft.mine.is_blank() {
          <button
            type="button"
            class="ghost fill"
            on.click={library.set_draft(library.invented_lists())}
          >
            "Fill in the invented series"
          </button>
        }
        <button type="button" on.click={@is_editing = false}>"Close"</button>
        <button class="primary">"Match them"</button>
      </footer>
    </form>
  </dialog.Dialog>
}

data Check { is_valid: Bool, message: Text, is_in_whole_seconds: Bool = false }

fn check(text: Str) -> Check {
  edition = shot_list.read(text) catch e { return Check { is_valid: false, message: e.message() } }
  episodes = edition.episodes.size.with_noun("episode", "episodes")
  shots = edition.shot_count().with_noun("shot", "shots")
  Check {
    is_valid: true,
    message: "{episodes}, {shots}, {clock.duration(edition.length())}",
    is_in_whole_seconds: edition.is_in_whole_seconds(),
  }
}

view ListField(side: Side, is_required: Bool) {
  var file_problem: Text? = none
  live text = library.draft.of(side)
  live checked = check(@text)
  live is_wrong = not @checked.is_valid and (is_required or not @text.is_blank())

  action open_file(files: List<File>) {
    restart if running

    file = files.first() else return
    @file_problem = none
    if await Files.read_text(file) is some(contents) {
      library.set_list(side, contents)
    } else {
      @file_problem = "{Files.name(file)} isn't a text file."
    }
  }

  <uploads.DropZone class="shot-list {side.name}" on.files={open_file(value)}>
    <label>
      {side.title}
      <textarea
        spellcheck="false"
        placeholder={example}
        aria-invalid={@is_wrong}
        value={@text}
        on.input={
          @file_problem = none
          library.set_list(side, value)
        }
      ></textarea>
    </label>
    <div class="under">
      <div role="status">
        <p class={if @is_wrong or @file_problem is not none { "danger" } else { "muted" }}>
          {@file_problem else @checked.message}
        </p>
        if @checked.is_in_whole_seconds {
          <p class="warning">{wording.timed_in_whole_seconds(side)}</p>
        }
      </div>
      <uploads.FileButton class="small" multiple={false} on.files={open_file(value)}>
        "Open a file"
      </uploads.FileButton>
    </div>
  </uploads.DropZone>
}
