# Reviews

## 2027-01-09, at 0ff1639

Lists are written as in TICKET.md's cases. `[30 × 2 s]` stands for thirty shots of 2 s each.

### What I tried

All of it was on the built page, in Chromium.

- Stretches from both editions, across cuts, trims, moved and added scenes, recaps, previews, titles and episode ends. Odd and half-typed times, the round button, a click on the ribbons, the chat and a phone's width.
- 820 drawn pairs of lists with cuts, moves, repeats and divided shots, and 3,280 stretches in them. There was no panic, no two parts overlapped, and no sampled moment's single answer was left out.
- Eight kinds of list of up to 100,000 shots, such as the same content twice, scenes in reverse order and 5,000 episodes. Each opened in about 4 s or less, and its stretch took 1.3 s at most.
- Odd text in the lists, two tabs, discarding changes, and full storage, which warns and loses nothing once the lists are matched.
- Ordinary footage that resembles a recap, which found the bug.

### Bug: a scene with an even rhythm is taken for a recap, of itself or of another such scene

A montage that's cut to a beat is enough, and so is a fast action scene. No footage is shown twice in any list below. README.md says that "Shots that are all the same length match nothing", and SPEC.md that a missing moment is reported as missing, and that she sees exactly which minutes she lacks.

| | Input | Right answer | What the page did |
|-|-|-|-|
| a | Theirs is `1-50 [30 × 2 s] 51-100`, and mine is `1-100`. | I lack 1 min, at 4:04–5:04. | "Your edition lacks 20 s, in 1 place." Their recaps lists 4:24–4:44 and 4:44–5:04, each as "Recap of Ep 1 · 4:04–4:24". |
| b | Both are `1-50 [30 × 2 s] 51-100`. Ask `4:30`, and then `4:00-5:30`. | The lists are identical, so 4:30, and 4:00–5:30, which takes 1 min 30 s. | "Episode 1 at 4:10", as a recap. Then 4:00–4:24 and 5:04–5:30, "It takes 50 s in all", so I'm told to skip 40 s that my friends saw. |
| c | Theirs is `1-50 [8 × 2 s] 51-200 \| 201-280 [8 × 2 s] 281-400`, with two different montages. Mine lacks the second. Ask their episode 2 at `5:45`. | It's missing, and I lack 16 s. | "Episode 1 at 4:12", and "Your edition lacks nothing." |
| d | Fill in the invented series. In their list, put a line of sixty `2`s before `# One umbrella on the pier`. | I lack 2 min more, so 47 min 6 s. | "Your edition lacks 45 min 26 s". |
| e | Theirs is `1-50`, a fast scene, `51-1000`, and mine is `1-1000`. The scene has 60 shots, and its nth lasts 0.4 + 0.04 × (x mod 200 mod 11) s, with shot n's x. So they vary from 0.4 to 0.8 s. | I lack 37 s, in 1 place. | "Your edition lacks 16 s, in 3 places", and three recaps. |

Twelve shots of 2 s were enough for a scene to recap itself, and eight weren't. With 1,000 other shots in the list, it still happened when the thirty lengths varied by up to 0.16 s each way.

### For the owner to decide

None of these is counted as a bug. Each could mislead a viewer, and README.md gives most of them as rules or limits.

1. **A flashback that both editions have sends me to another episode.** With both lists `1-60 | 61-80 21-30 81-120`, their episode 2 at `1-4` gives my episode 2 at 1:00–1:37, episode 1 at 1:33–2:31, and episode 2 at 2:35–4:00. Playing my episode 2 from 1:00 to 4:00 shows just the same. Titles do this too, so any stretch that takes them in has a part in episode 1.
2. **A cut's own times aren't answered as simply missing.** In the invented series, "Missing from yours" lists Ep 7 · 24:24–27:35. Typing that gives the headline "Episode 16 at 20:24–20:25", which takes under 1 s, with the gap below it. Parts such as "Episode 2 at 0:00–0:00" also appear.
3. **A part plays through a trim of any length, and doesn't say so.** If shot 51 lasts 5 s in the edition that I ask from and 180 s in the other, `4:00-4:20` gives 4:00–7:15.
4. **The chat leaves out a gap's neighbors,** as it does for a single time, though the ticket has it say what the answer says.
5. **`To`, an em dash and a no-break space are unreadable** in a stretch, as in `4:00 To 5:30`. Text pasted from a chat may have them.
6. **A recap made of two-shot clips counts as missing.** Theirs `1-50 | 21-22 41-42 51-100` against `1-100` gives "Your edition lacks 21 s".
7. **A preview of one clip that both editions have is taken for the original.** With both lists `1-60 91-100 | 61-150`, their episode 2 at `2:40` gives my episode 1 at 5:13.
8. **A replaced shot is taken for a shortened one,** so a missing moment is given a time. And a list's last shot, if it's shortened, is all reported missing.
9. **An episode that's over 12% faster is reported as missing,** with no hint of why. Theirs `1-200`, against my `1-100` × 0.96 and `101-200` × 0.85, gives "Your edition lacks 8 min 19 s".
