# Two Cuts of One Drama

You're watching a drama that was recut into forty short episodes, and your friends are discussing the original sixteen. This page tells you where their episode and time is in your edition, and which minutes yours lacks. You give it the length of every shot in both editions, and it matches them by that rhythm. It also shows what was moved, added or recapped.

The page runs in your browser and has no server. It's written in Stet, whose pages are experimental, and has been tried only in Chromium.

## Try it

Run `stet run --watch` in this folder, and open http://127.0.0.1:8080. The page starts on an invented series, *The Salt Letters*.

Press **Use your own lists**. Each number in a list is one shot's length in seconds. Paste this under **Your friends' edition**:

```
Episode 1
# The ferry
6.0 6.9 7.4 8.5 3.9 8.4 1.2 4.7 2.5 6.2
# Rain, at last
7.1 2.3 7.7 2.1 5.9 2.0 1.0 8.0 3.6 4.4
# The letter
8.2 1.9 4.8 3.0 5.4 5.6 1.1 2.7 3.2 8.3
```

Paste this under **Your edition**. It drops the rain, and has the letter in a second episode:

```
Episode 1
6.0 6.9 7.4 8.5 3.9 8.4 1.2 4.7 2.5 6.2
Episode 2
8.2 1.9 4.8 3.0 5.4 5.6 1.1 2.7 3.2 8.3
```

Press **Match them**, and type `2:00` under **Time**. The answer is "Episode 2 at 0:20", in the scene "The letter". Type `1:10` instead, and it's "This moment is missing". Further down, the page says "Your edition lacks 44 s, in 1 place."

To work on the page, `stet test` runs the tests, some of which need Chromium, and `stet prove` checks the proofs. `stet release` writes the site to site/dist.

## What is proved, and what is only tested

A matcher proposes which shots are the same footage, and the page records only the proposals that break no rule. **The proofs show that the answers agree with what was recorded. They don't show that the matcher was right.** They'd all hold if it found nothing, or took different footage of a similar length for the same. A shot that it wrongly takes for a repeat is answered by the wrong scene, and is left out of the time that you lack.

A shot is *matched* if the other edition has it, *repeated* if it's a recap or any other showing of footage whose *original* is elsewhere in its own edition, and otherwise *unmatched*. A shot that's only partly shared is divided into pieces, and what's said here of a shot goes for each piece.

### Proved, for any two editions

- **The editions stay as you gave them,** each on its own side. Dividing a shot loses no cut or episode, and recording a match or a repeat changes the class of just those shots.
- **Every shot is classed exactly once.** A listed shot counts as matched if any of it is, though the rest of its time counts as unmatched, and it's never just partly a repeat. The three totals add up to the list's shots and to its running time.
- **Every shot is in exactly one *passage*,** which is what the page draws or lists as one thing. A passage agrees with its shots' class, is unbroken, lies in one episode, and points to just the footage that its shots do.
- **A match is mutual.** Its two sides point to each other and to nothing else, and their lengths agree to within 12% plus 0.25 s. A matched moment is translated to the point that's just as far through its counterpart, and back to itself to within a millisecond of each edition.
- **An unmatched moment is reported as missing,** and is never given a time. Its *neighbors* are the nearest matched moments before and after it, and one is left out only if nothing on that side is matched.
- **A repeat points to an original, and never counts as missing or new.** The original has no repeat in it, and their lengths agree as a match's do. A moment in the repeat is answered by the moment that's just as far through the original.
- **A repeat is called titles or credits just if its footage is in most of the episodes,** and in at least four. That goes shot by shot, and several showings in one episode count once.
- **What's missing adds up.** Each unmatched passage has a row in a list, and the rows add up to the unmatched time. A row is a *trim* just if it has no whole shot in it. The guide's figure for an episode is the unmatched time in that episode.
- **The guide's advice on catching up is enough, and asks no more.** Once you finish the episode that it names, you've seen every matched moment of theirs so far, even in a scene that moved, apart from the [things that it doesn't wait for](#the-report). That episode has one of those moments, and none is named only if there are none.
- **A list is found to be in whole seconds just if every length in it is.**
- **A time that can be read is accepted exactly when the edition has that episode and time.** It names a moment in that second, or that exact moment if you typed a fraction. Text with no hyphen, en dash or `to` is read as just one time.
- **Two times are accepted exactly when each would be alone, and the second is later.** They name the moments that they would alone, and the time between them is a *stretch*.
- **A stretch loses no more than [the half-second rule](#asking-about-a-stretch) allows,** and has no edge left in those half seconds. Every end of a passage is an edge, so two times in a passage's first and last seconds keep nothing but that passage.
- **A stretch's answer leaves out none of the rest.** If a moment in it is given a time when it's asked alone, that time is in one of the parts to watch, each of which lies in one episode. Otherwise the moment, or its original, is reported as missing. Whatever is reported so is unmatched, and has its nearest neighbors.

The proofs start from the lengths and times once they've been read, and stop at the values that the page is handed. They say nothing of a call that panics. That a moment lies inside its edition is checked at run time.

### Only tested

Everything else in this file is only tested. Above all, that's **finding the matches and the repeats, and which showing is the original.** The tests draw editions whose true edits are known, and mark the answers against those.

It's also only tested that a stretch's answer has nothing extra or twice, and has the right order, marks, length and edges. So are which scenes moved, how many places you lack and where, the guide's "In yours", reading what you type, and everything that the page shows.

**The matcher hasn't been tried on a real series.** It gets every shot of *The Salt Letters* right, but that series was picked for it. These figures are from trials of 100 or 200 others, of about 25,000 shots each:

| The lists | Wrong shots, typically | At worst |
|-|-:|-:|
| Finely timed | 9 | 64 |
| Timed to a tenth of a second | 22 | 272 |
| The same, with each recut episode at its own speed (mostly in the credits) | 173 | 297 |
| One shot in fifty divided, counting just those left unmatched | 32 | 109 |

With 3% of a recut's shots shortened, the time that you lack is within 2% of the truth. Expect many more mistakes if a seventh or more of the shots were dropped, or if the lists are timed worse than a tenth.

## The rules and their limits

Below, a *cut* is where one shot ends and the next begins, and a scene that an edition leaves out is *dropped*. A *gap* is footage that one edition has and the other lacks.

### Your lists

Paste the lists, or open text files. A list gives each shot's length in seconds, to a tenth or finer, separated by spaces, lines, commas or semicolons. You may round the lengths, or round the times of the cuts and subtract. A line such as `Episode 2` begins an episode, and an optional line such as `# The ferry` names a scene.

The lists are kept in your browser as you type, and every tab edits the same ones. Until you match them again, you can discard your changes. If the browser can't store them, the page says so, and matches them anyway.

Limits:

- A list may have up to 100,000 shots. Near that size, matching usually takes several seconds, and can take twenty or more. Zooming out stutters if thousands of scenes were moved or dropped.
- `4,2` is refused, since it could be one length or two. So is `0.0`, though rounding the cuts can give that for a flash.
- A list in whole seconds, as a player's clock gives them, may get answers that are far off. The page says so under that list, and above the answers once it's matched, but answers as for any other.
- Opening a file replaces that list, even if the file is empty, and until you've matched some lists there's no way back.
- A file has to be in UTF-8. One in UTF-16, or in Windows-1252 with an accent in it, is refused as not being text.

### Asking about a moment

Choose your friend's episode and type a time, such as `23:14`, or `23` for minute 23. The round button asks from your edition instead. A time with no fraction means the middle of that second, so an answer is right to about a second. "Copy for the chat" gives any answer in words for your friends, but leaves out a gap's neighbors.

You can also click a moment on the ribbons. Drag either strip and both scroll. Pinch, or hold Ctrl and turn the wheel, to zoom from the whole series down to single shots. On the keyboard, use the left and right arrows, `+`, `-`, `0` and Enter.

### Asking about a stretch

Join two times in the chosen episode by a hyphen, an en dash or `to`, with or without spaces, as in `23:14–25:40` or `23-25`. `23:14-` is answered as `23:14` is. Clicking a moment or a row goes back to a single time, and so does the round button, which takes the stretch's start.

The answer has a *part* for each place to watch in the other edition, and says how long they all take. The ribbons mark the stretch and its parts.

- The parts come in the order in which the stretch shows them, so a scene that moved is a part of its own, and is marked.
- A gap in the stretch doesn't divide a part.
- Whatever the other edition puts in between is skipped, such as its own recap, titles or an added scene. But a part plays on through a trim, however long that is, and doesn't say so.
- A repeat is answered by its original, in a part that's marked. Footage that the stretch shows twice is given once.
- **The half-second rule.** If an *edge* falls in a stretch's first or last half second, whatever lies beyond it is left out of the whole answer and the chat, unless nothing would be left. An end that's typed with a fraction loses nothing. An edge is where a gap, a moved scene, a repeat or an episode begins or ends, in either edition, and a repeat has its original's edges too. So a gap's times, as the report writes them, are answered as missing if they're accepted.

Limits:

- Three times are refused as unreadable. So are two that are joined by `To`, an em dash or no-break spaces, as text from a chat may be.
- A flashback or the titles can send you to another episode, even if the other edition has the same ones in the same place.

### The report

The lists under the ribbons give each gap to the second. A passage goes on for as long as it can, and an unmatched one is a *place*, unless it's a trim. The heading counts both, and each edition's trims have a list of their own. Trims are part of the time that you lack, and don't alter the reported speed.

- The unshared rest of a shot belongs to the place that it touches, if there is one in its episode. So one that ends an episode is a trim, even if the next opens with a dropped scene.
- A gap is placed after its earlier neighbor, if the other edition has nothing matched between that and the later one. Otherwise it's placed after the nearest earlier footage that's matched and didn't move, or else before the nearest later. An answer still gives the neighbors themselves, however far they moved.
- When scenes change order, as many shots as possible are said to have stayed in place. A scene that moved is one row, whatever trims it has.
- The episode guide says how far to watch to catch up. It doesn't wait for a preview or any other repeat, nor for the last quarter of a second before each cut in their list. Nor does it wait for their titles or credits, or the two shots on either side, where those are said to have moved.
- The guide's "In yours" leaves out an episode's moved scenes, unless most of the episode moved. Then it gives those.

### Matching scenes

Shots are matched where their lengths agree for too long to be chance, with either edition playing up to 12% faster. If an edition keeps only a recap of a scene, that recap is matched to the scene in the other edition.

Limits:

- An episode that plays over 12% faster or slower is reported as missing, with no hint of why.
- A shot at the edge of a dropped scene or a recap can fit the wrong partner by chance, so an edge may be off by a shot or two. Beside the titles, such a shot is listed as a recap of its own.
- A scene that moved needs about seven shots in a full-length series, or ten if the lists are timed to a tenth. A shorter one is reported as missing. Very rarely, rounding to a tenth hides even a dozen shots that stand alone.
- A long take is no surer than any other shot of an unusual length. So one between two dropped scenes may be reported as missing, and credits that are one long shot count as missing in each episode.
- A lone shot is believed. Where each edition has a different scene in the same place, about one time in fifty a shot or two in the middle is matched by chance, and a missing moment is given a time.

### Finding repeats

Recaps, previews, flashbacks, titles and credits are all repeats, so their footage counts only once. A repeat is made of *clips*, each of which shows some shots in a row again. It may play up to 12% faster or slower than its original. A clip needs about this many shots:

| The clip | At the same speed | At another speed |
|-|-|-|
| Opens an episode, and recalls the one before | 3, or up to 5 if timed to a tenth | 4, or 6 if timed to a tenth |
| Any other | 6, or up to 8 if timed to a tenth | 7, or 9 if timed to a tenth |

Limits:

- A shorter clip, such as one of one or two shots, stays unmatched, and so counts as missing or new, unless it's taken for the end of another clip or the edge of a dropped scene. Short credits can fall below the mark, so that several showings count as new, and the rest point to one of those.
- A divided shot doesn't count toward those numbers, though the shots on its two sides are added together. So it can hide a preview's clip, or credits, of up to about eight shots. The preview may then be taken for the original, and later credits may point to the hidden ones.
- About one time in a hundred, a few shots of a new scene that opens an episode are taken for a recap by chance. For a fast scene that isn't even or nearly so, it's about one time in fifty.

### Which showing is the original

The first showing is the original, unless it's a *preview*, which points forward to its scene. An episode's *bookends* are its first and last four minutes, and a *cliffhanger* is a recap of how the episode before ended. A preview is found in two ways:

- **By its clips.** An episode's last bookend strings together two or more clips from different places in the next. If one comes before that has had two minutes of new footage, or both are in its first bookend, the other edition has to have the shot just before the earlier one, and run straight on from it into the clip. Titles and recaps may come between the two.
- **By the other edition, which can overrule the choice.** If the showing that was taken for the original seems to have moved all by itself, and another stands where the other edition has the scene, then that one is the original. This finds a preview of one clip, a cold open, and titles that borrow from the story. It has two exceptions:
  - Unmatched footage beside the showing suggests that the other edition dropped the scene, and kept only a repeat of it. But an earlier showing in a bookend is the preview whatever is beside it, and even if it's longer than the story that it jumps.
  - A showing in an episode's first eight shots of story stays a recap.

Limits:

- The other edition can't overrule if it drops or moves the scene, or has the same preview and doesn't recognize it either, as with a preview of one clip that both have. Nor can it for a cold open whose scene runs over an episode's end. Where it doesn't overrule, the preview is the original, and the guide waits for the episode that has the scene.
- A scene in a bookend looks just like a preview, if the other edition drops it and both have it later as a flashback. The flashback is then its original, and the scene is answered by that.
- An ending that touches a preview, and is a flashback in the next episode, is taken for one of the preview's clips if the other edition lacks it, or has the same preview and flashback.
- A preview's clip from early in the next episode looks just like a cliffhanger. It's taken for one, so that the preview is its original, in these cases:
  - It opens the story, after nothing but titles and recaps.
  - The other edition lacks it, or the shot just before it.
  - The story's first shot or two happen to fit those before the clip in the preview.
  - Both editions open the episode alike, and it comes straight after the titles, a recap or shots that happen to look like one, or its only companion is a cliffhanger or a clip from within eight shots of it.
- If both editions open an episode alike, a cliffhanger that touches a preview and follows new footage is taken for one of its clips, and answered the wrong way round. That footage may be a cold open, or recap clips of a shot or two that weren't recognized.

### Shots that one list divides

Two lists needn't put their cuts in the same places. A *pocket* is what each edition has beside a match, as far as its next matched shot, less any repeats at its ends, which stay repeats. It's *enclosed* if it lies between the same two matches in both editions.

- **A few shots that last as long in both lists are the same footage.** They have to agree to a quarter of a second, at the speed of the footage around them, and a moment in them goes to the point that's just as far through the other's. Each list may have up to eight shots in an enclosed pocket, and so may a repeat and its original between two runs of it that are recognized. Beside just one match, as at the end of a list or of a moved scene, or between a match and a repeat, each may have three.
- **A repeat takes up to eight more shots at either end,** if they're the original's next shots, with some divided in two or three. Each has to agree to 0.12 s, or to 0.25 s for a whole shot at another speed. They have to reach all the way to a matched shot, another repeat or the end of an episode, or the original's have to reach one of the last two.

Limits, though the next section's rules take up some of what these leave:

- These rules go by length alone. Different footage that happens to fit is taken for the same, and under a quarter of a second that's dropped among such shots is lost. What's dropped between two matched shots is missing, however short it is.
- A longer pocket stays unmatched, apart from any shots in it that are recognized by their rhythm. So does one with a repeat in its middle.
- A divided shot beside a gap, such as a dropped scene or the first showing of credits that only one edition has, is left to rule 4 below, along with any shot or two between it and the gap.
- A repeat's first or last shot stays unmatched if both showings divide it, in different places. A shot where two repeats meet may be taken for part of the other.

### Shots that are only partly there

A recut shortens shots, and ends episodes and clips in mid-shot. These four rules apply last, in order and in either edition, to the shots that are still unmatched, so they change no answer that whole shots gave. Lengths are compared to a quarter of a second, at the speed around them.

1. **A split shot.** If an enclosed pocket is one shot in one list, and the other's first and last shots there are in different episodes and add up to it, each is matched to its piece. If an episode stops inside a shot, and the next recaps up to it and shows it whole, the earlier piece is a preview of its start. For that, only repeats and credits may follow the piece, and the next episode's story can't begin before its recap.
2. **A clip's ends.** Where just one or two unmatched shots stand together in an episode, one that touches a recap's or preview's clip joins it, if it's shorter than the original's shot there. It repeats the piece nearest the clip, or the whole shot if it's shorter by up to a quarter of a second. If it fits two clips, the earlier takes it. Titles and credits take none. Nor does a clip take a shot that's an original itself, or whose original would be a repeat, titles or credits.
3. **Shortened shots.** If an enclosed pocket has as many shots in each list, eight at most, and one edition's are never the longer, they're matched in order. A shorter shot is the start of its partner.
4. **A dropped scene's edges.** Otherwise, if one list has at most eight shots in an enclosed pocket, those at each end that agree with the other's, whole or divided in two or three, are set aside. All are matched if what remains of that list is nothing, fits rule 3, or is one or two shots against more. Of two, the first must fit as the start of the other's first, and the second as the end of its last. A lone one may be either, preferably the start.

Limits:

- Lengths can't tell which end was trimmed. If a shot lost its start, the time that you lack is right, but the wrong seconds are reported missing, and the rest are translated late by as much.
- Nor can they tell a shortened shot from a different one. A shot that was replaced is taken for the same, and so are one or two new shots where a scene was dropped, if they fit its edges. A missing moment is then given a time.
- The rules go in order, whatever a later one would find. A shortened shot that opens the story is taken for part of the recap before it, if it's short enough, and the other edition's shot is then missing. A shortened or new shot that ends an episode is taken for a preview, if the next recaps up to it and goes on with a longer one. A dropped scene's two edges that add up to its first or last shot are taken for that one, divided.
- A piece of a shot may already have been matched by chance to some whole one. That stays, and the other piece may be left unmatched. That or a rounding error befalls a third of the tests' recuts, which have six such edits each.
- No pocket is enclosed at either end of a list, or at the edge of a moved scene, so a shortened shot there stays unmatched. So does a split shot with something matched between its pieces, such as the first showing of credits that both editions have. A repeat in the middle of a pocket counts among its shots, and is never matched.
- A shot of a recap stays new if it's longer than the original's, however slightly, as when the recap shows all of a shot that the scene shortens.
- If rule 1 makes a preview of the piece that ends their episode, the guide doesn't wait for it. So your friends may have seen a few seconds that open your next episode.

### Scenes that are evenly cut

The shots of a montage or a fast action scene fit one another, and those of any scene with the same tempo. So an even rhythm never by itself makes footage a repeat or a match. Roughly, these are too even:

- three shots in a row within a tenth of a second of one another, six within a third, or eight within half a second;
- eight in a row that have only two lengths between them, or twelve that have only three or four, as when a scene is cut to a beat.

Twelve in a row within a second and a half are nearly even, and count for less than other shots. In a series whose shots typically last under about 3 s, all these margins shrink with its pace, though twice as many shots are still too even at the full margin.

An even scene is matched where both editions have it in the same place. Either it runs on from a match, or it's within 500 shots of the same one in both, with nothing matched in between. Repeats may come between, and so may a dropped scene on each side. It also belongs to a recap or a moved scene that's recognized by its other shots.

Limits:

- An even scene that's moved or repeated all alone stays unmatched, and so counts as missing or new. The same goes for titles or credits that are evenly cut, for a short clip that's mostly even, if only by chance, and for a whole list that's evenly cut.
- Two different scenes with the same beat are taken for one, if they're in the same place. If they're only alike in tempo, several shots at each end may be.
- If one edition shortens a montage whose shots are all one length, the time that you lack is right, but lengths can't tell which of them went.

## The code

It's all in site/src, apart from site/index.html and site/style.css. Each .css file styles the module that it's named for. Nearly all of the claims are in the rules, report/guide and report/rows.

| The rules | |
|-|-|
| clock, shot_list, question | Read a time, a list, and what's typed in the form. clock also writes a bare time or a duration |
| edition, span_pair | An edition's cuts and episodes, and some shots in each of two places |
| comparison | Records every shot's class, and refuses a proposal that would break a rule |
| passages, story_order, tally | Gather the shots into passages, decide which moved, and add them up |
| lookup | Answers a moment |
| edges, itinerary | Apply the half-second rule, and answer a stretch |
| analysis | Two matched editions, with the questions that the page asks of them |

| matching/ | |
|-|-|
| matcher | Runs the steps below, from previews to partial. Start here |
| fit, run, evidence | Whether two lengths agree, shots in a row that do, and how unlikely that is to be chance |
| free_shots, rhythm | The shots that a rule may still use, and what each is worth as evidence |
| scan, search | Find runs at any speed in whole lists, and at a known speed in a small area |
| evenness, divided_shots | The rule for even scenes, and the one for a few shots with other cuts |
| clips | Follows a repeat across divided shots |
| previews, repeats | Guess which clips are previews, and mark the repeats |
| pairs, filling | Match the long runs, and then the pockets beside them |
| originals | Lets the other edition overrule which showing is the original |
| partial, pockets, clip_ends | The four rules for shots that are only partly there |

| The page | |
|-|-|
| app | Puts the page together |
| library, marker | The open series and the saved lists, and the moment or stretch that's being asked about |
| editor, translator, chat | The dialog for your lists, the form and its answer, and the copy for the chat |
| wording | Names, colors, and the words for a moment or a period |
| stage/ | The ribbons. stage takes the gestures, viewport and camera decide what's on screen, and picture and overview draw it from shapes and labels |
| report/ | report has the tabs, ledger the totals, and tables shows what rows and guide work out |
| sample/ | plot is the invented series' story, and studio shoots both editions of it |

A test goes in the .tests file beside the module that it's about. If it's about a subject that spans modules, it goes in tests/matcher, or in tests/page if it opens the page. A helper that two files need goes in tests/helpers:

| tests/helpers/ | |
|-|-|
| lists, example | Make up lists of shots, and a small pair of editions whose every scene lasts a minute |
| editions | Reads lists as editions, and compares or analyzes two |
| outlines | Writes what the matcher found as one line |
| footage, marking | Draw shots whose footage is known, and mark the answers against that truth |
| page | Opens the page, asks it, and reads it back |

The page uses Stet's look, data_table, gestures, zoomable's buttons, uploads, icons, dialog, tabs, toasts and tooltips. It leaves these:

- `Zoomable` scales one picture both ways, and here two strips zoom in time alone, and slide past each other.
- `diff_view` compares text.
- `CodeField` would number the lists' lines, but it lets go of Tab only after Escape, which closes the dialog.
- `range_slider` has one range, and the overview shows one for each edition.
- `shortcuts` and `combobox` aren't needed, since gestures has the ribbons' keys, and a select holds the episodes.
