# Two Cuts of One Drama

You're watching a drama recut into forty short episodes, and your friends are discussing the original sixteen. This page matches the two editions by the rhythm of their shots, translates a time from one to the other, and shows what was cut, moved, added or recapped. It comes with an invented series, *The Salt Letters*, and has no server.

It's written in Stet, whose pages are experimental. It has been tried only in Chromium.

    stet run --watch    # serves it at http://127.0.0.1:8080
    stet test           # some of the tests need Chromium
    stet prove
    stet release        # writes the site to site/dist

## Using it

- **Translate.** Choose your friend's episode and type a time, such as `23:14`, or `23` for minute 23. The round button asks from your edition instead.
- **Translate a stretch.** Type two times, such as `23:14–25:40`, to learn where to start and stop watching, and how long that takes.
- **Explore.** Drag either strip and both scroll. Pinch, or hold Ctrl and turn the wheel, to zoom from the whole series down to single shots. Click a moment to translate it. On the keyboard, use the left and right arrows, `+`, `-`, `0` and Enter.
- **See what you lack.** The lists under the ribbons give each missing stretch to the second, with trims listed apart, and the episode guide says how far to watch to catch up.
- **Use your own lists.** Paste them, or open text files. They're kept in your browser as you type, and every tab edits the same ones. Until you match them again, you can discard your changes.

A list gives each shot's length in seconds, to a tenth or finer, and may have up to 100,000 shots. You may round the lengths, or round the times of the cuts and subtract. Spaces, lines, commas or semicolons separate them. `4,2` is refused, since it could be one length or two. Naming scenes is optional.

Opening a file replaces that list, even if the file is empty, and until you've matched some lists there's no way back. A file has to be in UTF-8, so one that's saved as UTF-16, or as Windows-1252 with an accent in it, is refused as not being text. A length of `0.0` is refused too, though rounding the cuts can give one for a flash.

If every length in a list is a whole number of seconds, as a player's clock gives them, the answers may be far off. The page says so under that list, and above the answers once it's matched, but answers as for any other.

    Episode 1
    # The ferry
    4.2 1.75 3.04 12.5

## From one time to another

Join two times in the chosen episode by a hyphen, an en dash or `to`, with or without spaces. Each is read as a single time is, so `23-25` runs from minute 23 to minute 25, and the second has to be later. `23:14-` is answered as `23:14` is. Three times are refused as unreadable, and so are two that are joined by `To`, an em dash or no-break spaces, as text from a chat may be.

The answer has a *part* for each place to watch in the other edition, and a part lies in one episode. The ribbons mark the stretch and its parts, and "Copy for the chat" gives them too. The chat leaves out a gap's neighbors, as it does for a single time. Clicking a moment, a row or the round button goes back to a single time, and the round button takes the stretch's start.

Where a stretch doesn't play straight through in both editions, the page decides these:

- The parts come in the order in which the stretch shows them, so a scene that moved is a part of its own, and is marked.
- Whatever the other edition lacks is reported as missing, with its neighbors. It doesn't divide a part.
- Whatever the other edition puts in between is skipped, such as its own recap, titles or an added scene. But a part plays on through a trim, which is only the rest of a shot. It does that however long the trim is, and doesn't say so.
- A recap, a preview or the titles is answered by its original, as a single time is, in a part that's marked. So is a flashback. That can send you to another episode, even if the other edition has the same flashback or titles in the same place. Footage that the stretch shows twice is given once.
- The time that it takes is that of all the parts together.

A typed time means the middle of that second, so a stretch can overshoot what was meant. If an *edge* falls in its first or last half second, whatever lies beyond that edge is left out of the parts, gaps and repeats, and of the chat, unless nothing would be left. An edge is where a cut, a trim, a moved scene, a repeat or an episode begins or ends, in either edition, and a repeat has its original's edges too. So the times that a list gives for a cut are answered as missing. A time that's typed with a fraction stays exact.

## The rules that it keeps

The matcher only proposes matches and repeats. A small type, `Comparison`, records them, and refuses any that would break a rule. **The proofs show that the answers agree with what was recorded, and not that the matcher was right.** They'd all hold if it found nothing, or took different footage of a similar length for the same. A shot that it wrongly takes for a repeat is answered by the wrong scene, and is left out of the time that you lack.

A *repeat* is a recap, a preview, a flashback, titles or credits. A *passage* is a run of shots that the page draws or lists as one. A shot that's only partly shared is divided into pieces, and its unshared piece is a *remainder*. What's said below of a shot in a match or a passage goes for each piece.

These are **proved** for any two editions, whatever is proposed:

- **The editions stay as they were given,** each on its own side. Dividing shots keeps every cut and episode. Recording a match or a repeat changes the class of just those shots.
- **Every shot is classed exactly once,** as matched, repeated or unmatched. A shot counts as matched if any of it is, and is never just partly a repeat. The three totals add up to the list's shots, and to its running time. A remainder's time counts as unmatched.
- **Every shot is in exactly one passage,** which agrees with its class. A passage is unbroken, and lies in one episode. The footage that it points to is just what its shots point to.
- **A match is mutual.** The two sides point to each other and to nothing else, and their lengths agree to within 12% plus 0.25 s. A matched moment is translated to the point that's just as far through its counterpart, and back to itself, to within a millisecond of each edition.
- **A moment in an unmatched shot or a remainder is reported as missing,** and is never given a time. Its neighbors are the nearest matched moments before and after it, and one is left out only if nothing on that side is matched.
- **A repeat points to an original, and never adds to the time that's counted as missing or new.** The original has no repeat in it, and their lengths agree as a match's do. A moment in the repeat is translated by way of the moment that's just as far through the original.
- **A repeat is called titles or credits just if its footage is found in most of the episodes,** and in at least four. That goes shot by shot, and several showings in one episode count once.
- **What's missing adds up.** Each unmatched passage has a row in one of the lists of what an edition lacks, and the rows' lengths add up to the unmatched time. A row is a trim just if it has no whole shot in it. The guide's figure for an episode is the unmatched time in that episode.
- **The guide's advice on catching up covers what's matched, and asks no more.** Once you finish the episode that it names, you've seen every matched moment of theirs so far, even in a scene that moved. That episode has one of those moments, and none is named only if there are none. It doesn't wait for:
  - a preview, or any other repeat;
  - the last quarter of a second before each cut in their list;
  - their titles or credits, or the two shots on either side, where those are said to have moved.
- **A list is found to be in whole seconds just if every length in it is.** Showing the warning is only tested.
- **A typed time that can be read is accepted exactly when the edition has that episode and time.** It names a moment in that same second, or that exact moment if a fraction was typed. Text with no hyphen, en dash or `to` is read as just that one time.
- **Two times are accepted exactly when each would be alone, and the second is later.** They name the moments that they would alone, in the chosen episode. Dividing the text into the two is only tested.
- **A stretch loses at most half a second at each end, and only beyond an edge.** An end that's typed with a fraction loses nothing. Otherwise no edge is left in that half second, so two times that are in a cut's first and last seconds keep nothing but the cut. Every end of a passage is an edge. Finding the other edges, and no false ones, is only tested.
- **A stretch's answer leaves out none of the rest.** Take any moment that's left in it. If it's given a time when it's asked alone, that time is in one of the parts. Otherwise it, or its original, is reported as missing. Each part lies in one episode. Whatever is reported as missing is unmatched, and has its nearest matched neighbors.

The proofs start from the lengths and the time once they've been read, and stop at the values that the page is handed. They say nothing of a call that panics, and that a moment lies inside its edition is **checked at run time**.

These are **only tested**:

- **Finding the matches and the recaps.** The tests mark the matcher against invented series whose true edits are known. It gets every shot of the supplied series right, but that one was picked for it. In one trial of 200 such series, it typically gave a wrong answer for 9 of about 25,000 shots, and at worst for 64. With their cuts timed to a tenth, it was 22 and 272, of which 4 and 24 were wrongly left unmatched. With each of the recut's episodes sped up by its own 0 to 4%, it was typically 11 and at worst 161, or 173 and 297 if timed to a tenth, mostly in the seven shots of credits. It hasn't been tried on a real series.
- **The rules below for scenes that are evenly cut.** The tests draw five kinds of them, of 3 to 80 shots, which are cut, kept, recapped or moved, and every answer is right. In a trial of 200 invented series, these rules added wrong answers to one, or to seven when they were timed to a tenth, where a short clip happened to be even.
- **The rules below for shots that one list divides,** on short lists and on the whole supplied series. There a shot is divided in each episode: beside its ends, in its titles or credits, in a recap, or in a scene that's recalled. Away from the limits below, that spoils no answer, except that a shot where two repeats meet may be taken for part of the other.
- **The four rules below for shots that are only partly there,** and that they change no answer that whole shots gave. The tests draw recuts with shortened shots, ragged cuts, split shots and ragged recaps, with each episode at its own speed. Every answer is right where the whole shots were, and a cut's two edges don't add up to one of its end shots. But a third of those recuts, which have six such edits each, meet a chance fit or a rounding error first. With 3% of the supplied recut's shots shortened, at least 95% of those are listed as trims, and the time that you lack is within 2% of the truth.
- That a recap's original is its earlier showing, and a preview's its later one. The claims would let a repeat point either way. The tests draw titles, recaps, flashbacks, previews and credits in any mix, with each episode at its own speed, previews from the very start of an episode, and previews among unmatched shots. With three clips from anywhere in the next episode, a full-length series typically has 15 wrong answers. With only one clip, it typically has 35.
- Which scenes are said to have moved, and that a passage goes on for as long as it can, which decides the number of places that you lack, and that a remainder joins the place that it touches.
- That a stretch's parts hold nothing but its footage and trims, that nothing else is reported as missing, and that nothing is given twice. The tests compare drawn stretches, and every episode of the supplied series, with the answers for their moments one by one. The parts' order, their marks and the time that they take are tested on examples.
- That a missing row's two times, as the lists write them, are answered as missing whenever they're accepted. The tests type those of the supplied series and of drawn ones.
- That the way two times are joined never changes the answer, and which message a refusal gives.
- The guide's "In yours" column, and the times that are written in the lists. Where a gap is placed is tested on drawn cuts among moved scenes.
- Reading the lists and the typed time, and all that the page shows: its words, tables, ribbons and gestures.

## Shots that one list divides

Two lists needn't put their cuts in the same places.

- **Between two matches.** Take a stretch that lies between the same two matched stretches in both editions. If it has at most eight shots in each list, and lasts as long in both to within a quarter of a second, at the speed of the match around it, then it's the same footage. Its shots are matched, and a moment in it is translated to the point that's just as far through the other's. Repeats at either end of it are set aside first, and stay repeats.
- **Beside one match,** as at the end of a list or of a moved scene, or between a match and a repeat, the same goes for up to three shots in each list.
- **Between two recognized parts of a recap, a preview or the titles,** the first rule holds too, against what lies between those parts in the original, at the repeat's speed. The stretch's shots are repeats, and a moment in it points to the one that's just as far through the original's stretch.
- **At either end of a repeat,** up to eight more shots are part of it if they're the original's next shots, with some divided in two or three, to within 0.12 s each, or 0.25 s for a whole shot at another speed. They have to reach all the way to a matched shot, another repeat or the end of an episode, or the original's have to reach one of the last two.

These rules have limits, though the next section's take up some of what they leave:

- They go by length alone. Different footage that happens to fit one is taken for the same, and a cut of under a quarter of a second is lost if it's inside such a stretch. A cut between two matched shots is missing, however short it is.
- A longer stretch stays unmatched, apart from any shots in it that are recognized by their rhythm. So does one with a repeat in its middle.
- A divided shot at the edge of a cut is left to rule 4 below, along with any shot or two between it and the cut. So is one beside anything else that only one edition has, such as the first showing of its credits.
- A repeat's first or last shot stays unmatched if both showings divide it, in different places.
- A divided shot doesn't count toward the shots that a recap's clip needs, though those on its two sides are added together. So it can hide a preview's clip, or credits, of up to about eight shots. The preview may then be taken for the original, and later credits may point to the hidden ones.

In one trial of 100 invented series, with one shot in fifty divided at random in both lists, typically 32 of about 25,000 shots were wrongly left unmatched, and at worst 109.

## Shots that are only partly there

A recut shortens shots, and ends episodes and clips in mid-shot. These rules apply last, in order and in either edition, to the shots that are still unmatched. Lengths are compared at the speed of the footage around them, to a quarter of a second. A *gap* lies between the same two matches in both editions, less any repeats at its ends.

1. **A split shot.** If a gap is one shot in one list, and the other's first and last shots there are in different episodes and add up to it, each is matched to its part. If an episode stops inside a shot, and the next recaps up to it and shows it whole, the earlier piece is a preview of its start.
2. **A clip's ends.** Where just one or two unmatched shots stand together in an episode, one that touches a recap's or preview's clip joins it, if it's shorter than the original's shot there. It repeats the part nearest the clip. If it fits two clips, the earlier takes it. Titles and credits take none.
3. **Shortened shots.** If a gap has as many shots in each list, eight at most, and one edition's are never the longer, they're matched in order. A shorter shot is the start of its partner.
4. **A cut's edges.** Otherwise, if one list has at most eight shots in a gap, those at each end that agree with the other's, whole or divided in two or three, are set aside. All are matched if what remains of that list is nothing, fits rule 3, or is one or two shots against more. Of two, the first must fit as the start of the other's first, and the second as the end of its last. A lone one may be either, preferably the start.

A shot that's partly shared counts once, as matched. A moment in its shared part is translated, and one in its *remainder* is missing. A remainder that touches an unmatched shot belongs to that place, and any other is a *trim*. The heading counts places and trims, and each edition's trims have a list of their own. Trims are part of the time that you lack, and don't alter the reported speed. A scene that moved is one row, whatever trims it has.

These rules have limits:

- **Lengths can't tell which end was trimmed.** If a shot lost its start, the time that you lack is right, but the wrong seconds are reported missing, and the rest are translated late by as much.
- **Nor can they tell a shortened shot from a different one.** A shot that was replaced is taken for the same, and so are one or two new shots where a scene was cut, if they fit its edges. A missing moment is then given a time.
- A place lies in one episode. So a remainder that ends an episode is a trim, even if the next opens with a cut.
- If their episode breaks off in a shot that their next shows whole, that piece is a preview, and the guide waits for no preview. So your friends may have seen a few seconds that come at the start of your next episode.
- The rules go in order, whatever a later one would find. A shortened shot that opens the story is taken for part of the recap before it, if it's short enough, and the other edition's shot is then missing. A shortened or new shot that ends an episode is taken for a preview, if the next recaps up to it and goes on with a longer one. Two edges of a cut that add up to its first or last shot are taken for that one, divided.
- Part of a shot may have been matched by chance to some whole one, before these rules apply. That stays, and the shot's other part may then be left unmatched.
- There's no gap at either end of a list, or at the edge of a moved scene, so a shortened shot there stays unmatched. The same goes for a split shot with something matched between its parts, such as the first showing of credits that both editions have. A repeat in the middle of a gap counts among its shots, and is never matched.
- A shot of a recap stays new if it's longer than the original's, however slightly, as when the recap shows all of a shot that the scene shortens. One that's shorter by up to a quarter of a second repeats all of it.
- A clip takes no shot whose original would be a repeat, titles or credits, nor one that's an original itself. Footage that's in fewer than four episodes isn't known for titles or credits.
- A piece that ends an episode is a preview only if nothing but repeats and credits follow it, and the next episode's story doesn't begin before its recap.

## Scenes that are evenly cut

The shots of a montage or a fast action scene fit one another, and those of any scene with the same tempo. So an even rhythm never by itself makes footage a repeat or a match. Roughly, these are too even:

- three shots in a row within a tenth of a second of one another, six within a third, or eight within half a second;
- eight in a row that have only two lengths between them, or twelve that have only three or four, as when a scene is cut to a beat.

Twelve in a row within a second and a half are nearly even, and count for less than other shots. In a series whose shots typically last under about 3 s, all these margins shrink with its pace, though twice as many shots are still too even at the full margin.

An even scene is matched where both editions have it in the same place. Either it runs on from a match, or it's within 500 shots of the same one in both, with nothing matched in between. Repeats may come between, and so may a cut on each side. It also belongs to a recap or a moved scene that's recognized by its other shots.

These rules have limits:

- **An even scene that's moved or repeated all alone stays unmatched,** and so counts as missing or new. The same goes for titles or credits that are evenly cut, and for a short clip that's mostly even.
- Two different scenes with the same beat are taken for one, if they're in the same place. If they're only alike in tempo, several shots at each end may be.
- If one edition shortens a montage whose shots are all one length, the time that you lack is right, but lengths can't tell which of them went.
- A fast scene that's neither even nor nearly so is treated as any other. So about one time in fifty, a few shots of one that opens an episode are taken for a recap of another.

## What lengths can't tell

- A shot at the edge of a cut or a recap can fit the wrong partner by chance, so an edge may be off by a shot or two. Beside the titles, such a shot is listed as a recap of its own.
- A recap's clip needs about three shots in a row if it opens an episode and recalls the one before, and about six otherwise. If the cuts are timed to a tenth, it may need one or two more. A shorter clip, such as one of one or two shots, stays unmatched, and so counts as new, unless it's taken for the end of another clip or the edge of a cut.
- A scene that moved needs about seven shots in a full-length series, or ten if the cuts are timed to a tenth. A shorter one is reported as missing.
- A long take is no surer than any other shot of an unusual length. So one with a cut on both sides may be reported as missing, and credits that are one long shot count as missing in each episode.
- An episode that plays over 12% faster or slower than in the other edition is reported as missing, with no hint of why.
- A repeat may play up to 12% faster or slower than its original, and then needs one shot more: four in a row in such an opening, and about seven otherwise. If the cuts are timed to a tenth, it needs about six and nine. Short credits can fall below that, so that several showings count as new, and the rest point to one of those.
- About one time in a hundred, a few shots of a new scene that opens an episode are taken for a recap by chance.
- A lone shot is believed. Where each edition has a different scene in the same place, about one time in fifty a shot or two in the middle is matched by chance, and a missing moment is given a time.
- Where the cuts are timed to a tenth, a scene of a dozen shots that stands alone can be rounded past recognition, though that happened in only 16 of 2,300,000 drawn recuts.
- An ending that touches a preview, and is shown again as a flashback in the next episode, looks like one of the preview's clips. It's taken for one if the other edition lacks it, or has the same preview and flashback.
- A scene in an episode's first or last four minutes looks just like a preview, if the other edition cuts it and both have it later as a flashback. It's taken for one, so the flashback is its original, and the scene is answered by that.
- A preview's clip that opens the next episode's story, after nothing but titles and recaps, looks just like a cliffhanger. It's taken for one, so the preview is its original. The same goes for an early clip if the other edition lacks it or the shot just before it, or if the story's first shot or two happen to fit those before the clip in the preview.
- If both editions open an episode alike, lengths can't always tell whether an early clip is a preview's or a cliffhanger. The page takes it for a preview's after new footage, and for a cliffhanger straight after titles or recaps:
  - A cliffhanger that touches a preview is taken for one of its clips, and so answered the wrong way round, if it comes straight after a cold open that both editions have, or after recap clips of a shot or two that aren't recognized.
  - A preview's early clip is taken for a recap if it comes straight after the titles or a recap, or after shots that happen to look like one. So is one whose only companion is a cliffhanger, or a clip from within eight shots of it.
- A list whose shots are all evenly cut matches nothing.

Where the brief is silent, the page decides these:

- Titles, credits and flashbacks are repeats too, so they count only once.
- A preview points forward to its scene. It's recognized when an episode's last four minutes string together two or more clips from different places in the next. If one comes before that has had two minutes of new footage, or both are in its first four, the other edition has to have the shot just before the earlier one, and run straight on from it into the clip. Titles and recaps may come between the two. Otherwise the first showing is taken for the original.
- The other edition can overrule that. If the showing that was taken for the original seems to have moved all by itself, and another stands where the other edition has the scene, then that one is the original. This finds a preview of one clip, a cold open, and titles that borrow from the story. An earlier showing in an episode's first or last four minutes is the preview whatever is unmatched beside it, and even if it's longer than the story that it jumps. The other edition can't overrule if it cuts or moves the scene, or has the same early showing and doesn't recognize it either. Nor does it apply to an episode's first eight shots of story, or to a cold open whose scene runs over an episode's end. The guide then waits for the episode that has the scene.
- If an edition keeps only a recap of a scene, that recap is matched to the scene in the other edition.
- When scenes change order, as many shots as possible are said to have stayed in place.
- The lists place a gap after its earlier neighbor, if the other edition has nothing matched between that and the later one. Otherwise it's after the nearest earlier footage that's matched and didn't move, or else before the nearest later.
- The guide's "In yours" leaves out an episode's moved scenes, unless most of the episode moved. Then it gives those.
- A typed time means the middle of that second, so an answer is right to about a second.

## The code

It's all in site/src.

| | |
|-|-|
| edition, comparison, lookup, edges, itinerary, passages, tally, analysis, question | The rules, with their claims. Those on the guide and the lists are in report/guide and report/rows |
| matching/ | Finds runs by the ratios between shot lengths, which a change of speed leaves alone, and keeps those that are too unlikely to be chance, without counting on shots that are evenly cut. Then it joins them across divided shots, and checks each early preview, and each repeat's original, against the other edition. Last, parts, gaps and clip_ends find the shots that are only partly there |
| sample/ | Shoots and cuts the invented series |
| library, marker | The open series, and the moment or stretch that's being asked about |
| translator, editor, stage/, report/ | The page |

The page uses Stet's look, data_table, gestures, zoomable's buttons, uploads, icons, dialog, tabs, toasts and tooltips. It leaves these:

- `Zoomable` scales one picture both ways, and here two strips zoom in time alone, and slide past each other.
- `diff_view` compares text.
- `CodeField` would number the lists' lines, but it lets go of Tab only after Escape, which closes the dialog.
- `range_slider` has one range, and the overview shows one for each edition.
- `shortcuts` and `combobox` aren't needed, since gestures has the ribbons' keys, and a select holds the episodes.
