# Reviews

## 2027-01-09, at 0ff1639

Lists are written as in TICKET.md's cases. `[30 × 2 s]` stands for thirty shots of 2 s each.

### What I tried

All of it was on the built page, in Chromium.

- Stretches from both editions, across cuts, trims, moved and added scenes, recaps, previews, titles and episode ends. Odd and half-typed times, the round button, a click on the ribbons, the chat and a phone's width.
- 820 drawn pairs of lists with cuts, moves, repeats and divided shots, and 3,280 stretches in them. There was no panic, no two parts overlapped, and no sampled moment's single answer was left out.
- Eight kinds of list of up to 100,000 shots, such as the same content twice, scenes in reverse order and 5,000 episodes. Each opened in about 4 s or less, and its stretch took 1.3 s at most.
- Odd text in the lists, two tabs, discarding changes, and full storage, which warns and loses nothing once the lists are matched.
- Ordinary footage that resembles a recap, which found the bug.

### Bug: a scene with an even rhythm is taken for a recap, of itself or of another such scene

A montage that's cut to a beat is enough, and so is a fast action scene. No footage is shown twice in any list below. README.md says that "Shots that are all the same length match nothing", and SPEC.md that a missing moment is reported as missing, and that she sees exactly which minutes she lacks.

| | Input | Right answer | What the page did |
|-|-|-|-|
| a | Theirs is `1-50 [30 × 2 s] 51-100`, and mine is `1-100`. | I lack 1 min, at 4:04–5:04. | "Your edition lacks 20 s, in 1 place." Their recaps lists 4:24–4:44 and 4:44–5:04, each as "Recap of Ep 1 · 4:04–4:24". |
| b | Both are `1-50 [30 × 2 s] 51-100`. Ask `4:30`, and then `4:00-5:30`. | The lists are identical, so 4:30, and 4:00–5:30, which takes 1 min 30 s. | "Episode 1 at 4:10", as a recap. Then 4:00–4:24 and 5:04–5:30, "It takes 50 s in all", so I'm told to skip 40 s that my friends saw. |
| c | Theirs is `1-50 [8 × 2 s] 51-200 \| 201-280 [8 × 2 s] 281-400`, with two different montages. Mine lacks the second. Ask their episode 2 at `5:45`. | It's missing, and I lack 16 s. | "Episode 1 at 4:12", and "Your edition lacks nothing." |
| d | Fill in the invented series. In their list, put a line of sixty `2`s before `# One umbrella on the pier`. | I lack 2 min more, so 47 min 6 s. | "Your edition lacks 45 min 26 s". |
| e | Theirs is `1-50`, a fast scene, `51-1000`, and mine is `1-1000`. The scene has 60 shots, and its nth lasts 0.4 + 0.04 × (x mod 200 mod 11) s, with shot n's x. So they vary from 0.4 to 0.8 s. | I lack 37 s, in 1 place. | "Your edition lacks 16 s, in 3 places", and three recaps. |

Twelve shots of 2 s were enough for a scene to recap itself, and eight weren't. With 1,000 other shots in the list, it still happened when the thirty lengths varied by up to 0.16 s each way.

### For the owner to decide

None of these is counted as a bug. Each could mislead a viewer, and README.md gives most of them as rules or limits.

1. **A flashback that both editions have sends me to another episode.** With both lists `1-60 | 61-80 21-30 81-120`, their episode 2 at `1-4` gives my episode 2 at 1:00–1:37, episode 1 at 1:33–2:31, and episode 2 at 2:35–4:00. Playing my episode 2 from 1:00 to 4:00 shows just the same. Titles do this too, so any stretch that takes them in has a part in episode 1.
2. **A cut's own times aren't answered as simply missing.** In the invented series, "Missing from yours" lists Ep 7 · 24:24–27:35. Typing that gives the headline "Episode 16 at 20:24–20:25", which takes under 1 s, with the gap below it. Parts such as "Episode 2 at 0:00–0:00" also appear.
3. **A part plays through a trim of any length, and doesn't say so.** If shot 51 lasts 5 s in the edition that I ask from and 180 s in the other, `4:00-4:20` gives 4:00–7:15.
4. **The chat leaves out a gap's neighbors,** as it does for a single time, though the ticket has it say what the answer says.
5. **`To`, an em dash and a no-break space are unreadable** in a stretch, as in `4:00 To 5:30`. Text pasted from a chat may have them.
6. **A recap made of two-shot clips counts as missing.** Theirs `1-50 | 21-22 41-42 51-100` against `1-100` gives "Your edition lacks 21 s".
7. **A preview of one clip that both editions have is taken for the original.** With both lists `1-60 91-100 | 61-150`, their episode 2 at `2:40` gives my episode 1 at 5:13.
8. **A replaced shot is taken for a shortened one,** so a missing moment is given a time. And a list's last shot, if it's shortened, is all reported missing.
9. **An episode that's over 12% faster is reported as missing,** with no hint of why. Theirs `1-200`, against my `1-100` × 0.96 and `101-200` × 0.85, gives "Your edition lacks 8 min 19 s".

## 2027-01-09, a second review, at 4e557e1

Lists are written as above. The code hasn't changed since the first review, so its bug is still open.

### What I tried

I looked where the first review didn't. Every bug and example below was seen on the built page, in Chromium. The drawn lists, and the counts taken from them, went through a native copy of the same code.

- Previews, cold opens, specials, clip shows, swapped and doubled episodes, and credits that both editions have. I read the guide and the lists for these, as well as the answers.
- 66 drawn series with known edits, of up to 90,000 shots: fast and slow cutting, other frame rates, imprecise cuts, very short episodes and heavy thinning. Most had few wrong answers. Those with many had a seventh or more of their shots dropped, or cuts timed worse than a tenth, or short credits that weren't recognized.
- 60,000 small, odd pairs of lists, through the matcher, the guide, the lists and the ribbons' shapes. None panicked or hung.
- Six more kinds of list of about 100,000 shots. Each opened in about 5 s or less. With 9,000 moved scenes or 12,000 cuts, a frame of the zoom to the whole series took 0.3 to 0.7 s.
- Random drags, zooms, keys and clicks on six pairs of lists, a table's pages when the series changes, and the downloaded list with odd scene names.
- Files in several encodings, odd episode numbers, blocked storage, and reloading with unmatched changes.

### Bug 1: a preview is taken for the scene itself, if three or more unmatched shots stand on each side of its clip

Other clips that are too short to be recognized are enough, and so are a few shots of the preview's own, such as "Next time" cards. The scene is then called a recap of its preview, and is said to have moved.

README.md says that the other edition overrules this, which "finds a preview of one clip, a cold open, and titles that borrow from the story". None of its exceptions applies: the other edition has the scene whole and in place, has no preview, and the scene is three minutes into its episode. SPEC.md says that recaps point back to the original scene.

*Plain* is `1-100 | 101-200`, and *teased* is `1-100 111-112 121-122 141-150 171-172 181-182 | 101-200`. So the two have the same episode 2, and teased ends episode 1 with five clips from it.

| | Input | Right answer | What the page did |
|-|-|-|-|
| a | Theirs is plain, and mine is teased. Ask their episode 2 at `3:30`. | Episode 2 at 3:30, and nothing moved. | "Episode 1 at 8:36", and "This scene was moved." Your recaps lists the scene, Ep 2 · 3:09–4:12, as "Recap of Ep 1 · 8:15–9:18". |
| b | Theirs is teased, and mine is plain. Open the guide. | To catch up with their episode 1, I finish my episode 1, since the guide waits for no preview. | It says to finish episode 2, which takes me past my friends. |
| c | Theirs is plain, and mine is `1-100 801-803 141-150 804-806 \| 101-200`. Ask their episode 2 at `3:00-4:30`. | Episode 2 at 3:00–4:30. | Three parts, with "Episode 1 at 8:14–9:17" in the middle. |
| d | Theirs opens with a glimpse of the finale, as `801-810 241-260 811-820 1-100 \| 101-200 \| 201-300`, and mine is `1-100 \| 101-200 \| 201-300`. Open the guide. | Finish my episodes 1, 2 and 3 in turn. | It says to finish episode 3 for each of the three. |

With just `141-150` as the preview, a and b are right, and with `801-802` in place of `801-803`, the preview in c is recognized. Lengths alone can't tell c and d from a scene that's cut and kept as a flashback, though README.md decides for the preview. In a and b they can, since the shots on both sides are from the next episode too.

### Bug 2: "The gap in yours" names the wrong episode, for a cut that follows their credits or a moved scene

| | Input | Right answer | What the page did |
|-|-|-|-|
| a | Both have the credits `901-912`. Theirs is `1-100 901-912 \| 101-200 901-912`, and mine is `1-40 901-912 \| 41-80 901-912 \| 81-100 121-200 901-912`. | The gap is at my Ep 3 · 1:31, where shot 121 follows shot 100. The ribbons point there. | "Missing from yours" says "After Ep 1 · 4:01". That's the end of my first credits, and nothing is missing there. |
| b | Theirs is `1-100 \| 101-200 \| 201-300`, and mine is `1-50 \| 71-100 \| 101-200 \| 201-300 51-60`. | The gap is after my Ep 1 · 4:04, where the story skips to shot 71. | "After Ep 4 · 7:58", which is the end of the series. |

Row a is the same with four episodes each, where the credits are known as credits. The answer's "Just before the gap" gives the same wrong-looking time, but that follows README.md's rule for neighbors, and the other neighbor is shown beside it. The list gives that one time as the place of the gap.

### The first review's bug also pairs the two editions

Two different montages are matched to each other, with no recap involved. Theirs is `1-50 [8 × 2 s] 51-100 | 101-200 | 201-400`, and mine is `1-100 | 101-200 | 201-350 [8 × 2 s] 351-400`. I lack 16 s, and README.md says that such shots match nothing. The page says "Your edition lacks nothing", translates their episode 1 at `4:10` to "Episode 3 at 10:44", and tells me to finish episode 3 to catch up with their episode 1.

### For the owner to decide

None of these is counted as a bug. They go on from the first review's nine.

10. **Opening a file replaces a list with no way back, before the first match.** I typed a list and opened a text file that wasn't one. The list was gone, undo did nothing, and there was no "Discard your changes". An empty file replaces a list too.
11. **Lists in whole seconds are accepted, and can give a confident wrong answer.** The page asks for tenths, but warns only if nothing matches. Take `1-200` and `1-20 41-200`, round the times of the cuts to whole seconds, and keep each shot at least 1 s. I lack 1 min 42 s, and the page says "10 min 55 s, in 4 places".
12. **A short scene that moved is reported as missing.** `1-300` against `1-50 55-200 51-54 201-300` gives "Your edition lacks 13 s". In series of 12,000 shots, a moved scene needed seven shots, or about ten if timed to a tenth. README.md gives such figures only for repeats.
13. **A long take with a cut on both sides is reported as missing.** `1-50 [1 × 600 s] 51-100` against `1-40 [1 × 600 s] 61-100` gives "Your edition lacks 11 min 33 s", where I lack 1 min 33 s.
14. **Credits that are one long shot count as missing in each episode.** Four episodes that each end in the same 90 s shot, against one that has it once, give "4 min 30 s, in 3 places".
15. **A cold open is taken for the original if its scene runs over an episode's end.** Theirs `241-280 1-100 | 101-260 | 261-300` against `1-100 | 101-200 | 201-300` makes the guide say to finish episode 3 for their episode 1. README.md's exception for an episode's first eight shots covers only part of that scene.
16. **A list saved as Windows-1252 with `# Canción` in it, or as UTF-16, "isn't a text file".** A length of `0.0`, which rounding the cuts can give for a flash, is refused too.
