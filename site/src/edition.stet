// One edition of a series, with its episodes laid end to end.
//
// Shots are numbered from 0 across the whole edition. A *time* is in milliseconds from the start of
// the first episode, and a Stamp is the same moment as a viewer would give it. A *cut* is where one
// shot ends and the next begins.
import ./clock

pub type Length = Int where 1 <= it <= 24 * clock.hour

// The shots from `from` up to, but not including, `to`.
pub data Span { from: Int, to: Int }

pub fn Span.single(shot: Int) -> Span { Span { from: shot, to: shot + 1 } }

pub fn Span.size(self) -> Int { @to - @from }

pub fn Span.middle(self) -> Int { (@from + @to) / 2 }

pub fn Span.has(self, shot: Int) -> Bool { @from <= shot < @to }

// The time from `start` up to, but not including, `end`.
pub data Period { start: Int, end: Int }

pub fn Period.length(self) -> Int { @end - @start }

pub fn Period.middle(self) -> Int { (@start + @end) / 2 }

pub fn Period.has(self, time: Int) -> Bool { @start <= time < @end }

// The time that's in both. If there's none, its length is zero or less.
pub fn Period.within(self, bounds: Period) -> Period {
  Period { start: max(@start, bounds.start), end: min(@end, bounds.end) }
}

pub data Stamp { episode: Int, offset: Int }

pub data Scene { name: Text, shots: Span }

// An episode as it's listed. Its scenes count their shots from its own start.
pub data Reel { number: Int, lengths: List<Length>, scenes: List<Scene> = [] }
  where not lengths.is_empty()

pub data Episode { key number: Int, start: Int, end: Int }

pub type Edition {
  // When each shot starts, and then when the last one ends.
  pub readonly cuts: List<Int>,
  pub readonly episodes: List<Episode>,
  scenes: List<Scene>,
}
  claim @cuts.size >= 2 and @cuts[0] == 0
  claim every later in 0..@cuts.size {
    every earlier in 0..later { @cuts[earlier] < @cuts[later] }
  }
  // The episodes cover the edition, one after another, and their numbers rise.
  claim @episodes.size >= 1 and @episodes[0].start == 0
  claim @episodes[@episodes.size - 1].end == @cuts[@cuts.size - 1]
  claim every i in 1..@episodes.size { @episodes[i - 1].end == @episodes[i].start }
  claim every episode in @episodes { 0 <= episode.start < episode.end <= @cuts[@cuts.size - 1] }
  claim every episode in @episodes { @cuts.has(episode.start) }
  claim every later in 0..@episodes.size {
    every earlier in 0..later {
      @episodes[earlier].number < @episodes[later].number
        and @episodes[earlier].end <= @episodes[later].start
    }
  }

pub fn Edition.new(first: Reel) -> Edition {
  claim result.episodes.size == 1 and ends_with(result, 0, first)

  var cuts: List<Int> = [0]
  add_cuts(edit cuts, first.lengths)
  episode = Episode { number: first.number, start: 0, end: cuts[cuts.size - 1] }
  Edition { cuts, episodes: [episode], scenes: first.scenes }
}

pub fn Edition.add(edit self, reel: Reel) {
  require reel.number > @episodes[@episodes.size - 1].number
  claim @episodes.size == old @episodes.size + 1 and ends_with(self, old @shot_count(), reel)
  claim (old @episodes).is_prefix_of(@episodes) and (old @cuts).is_prefix_of(@cuts)

  (first_shot, start) = (@shot_count(), @length())
  for scene in reel.scenes {
    shots = Span { from: first_shot + scene.shots.from, to: first_shot + scene.shots.to }
    @scenes.push(Scene { name: scene.name, shots })
  }

  add_cuts(edit @cuts, reel.lengths)
  @episodes.push(Episode { number: reel.number, start, end: @cuts[@cuts.size - 1] })
}

// The last episode has the reel's number, and just its shots, starting with `first_shot`.
spec fn ends_with(edition: Edition, first_shot: Int, reel: Reel) -> Bool {
  last = edition.episodes[edition.episodes.size - 1]
  first_shot >= 0
    and edition.shot_count() == first_shot + reel.lengths.size
    and last.number == reel.number
    and last.start == edition.cuts[first_shot]
    and every i, length in reel.lengths {
      edition.cuts[first_shot + i + 1] - edition.cuts[first_shot + i] == length
    }
}

fn add_cuts(edit cuts: List<Int>, lengths: [Length]) {
  for length in lengths { cuts.push(cuts[cuts.size - 1] + length) }
}

// The same edition, as if its list had also cut at each of these times.
pub fn Edition.divided_at(self, times: [Int]) -> Edition {
  claim is_division_of(result, self)

  var cuts: List<Int> = [0]
  all = (@cuts + times).sorted()
  for i, time in all {
    invariant cuts.size >= 1 and cuts[0] == 0 and cuts[cuts.size - 1] <= @length()
    invariant every later in 0..cuts.size {
      every earlier in 0..later { cuts[earlier] < cuts[later] }
    }

    invariant cuts.size == 1 or (i > 0 and cuts[cuts.size - 1] <= all[i - 1])
    invariant every done in all[..i] {
      if 0 <= done <= @length() { cuts.has(done) }
    }

    if cuts[cuts.size - 1] < time <= @length() { cuts.push(time) }
  }

  scenes = @scenes.map(scene => {
    from = cuts.partition_point(cut => cut < @cuts[scene.shots.from])
    to = cuts.partition_point(cut => cut < @cuts[scene.shots.to])
    Scene { ..scene, shots: Span { from, to } }
  })

  Edition { cuts, episodes: @episodes, scenes }
}

// It has the same episodes as `whole`, and all of its cuts.
pub spec fn is_division_of(divided: Edition, whole: Edition) -> Bool {
  divided.episodes == whole.episodes and every cut in whole.cuts { divided.cuts.has(cut) }
}

pub fn Edition.shot_count(self) -> Int { @cuts.size - 1 }

pub fn Edition.length(self) -> Int { @cuts[@cuts.size - 1] }

pub fn Edition.shot_length(self, shot: Int) -> Int { @cuts[shot + 1] - @cuts[shot] }

pub fn Edition.length_of(self, shots: Span) -> Int { @cuts[shots.to] - @cuts[shots.from] }

pub fn Edition.period_of(self, shots: Span) -> Period {
  Period { start: @cuts[shots.from], end: @cuts[shots.to] }
}

// Such a list is too coarse to be matched well, since many unrelated shots last just as long.
pub fn Edition.is_in_whole_seconds(self) -> Bool {
  claim result == every shot in 0..@shot_count() { (@cuts[shot + 1] - @cuts[shot]) % 1000 == 0 }

  for shot in 0..@shot_count() {
    if @shot_length(shot) % clock.second != 0 { return false }
  }

  true
}

// The shots that have any of this time.
pub fn Edition.shots_during(self, period: Period) -> Span {
  Span { from: @shot_at(period.start), to: @shot_at(period.end - 1) + 1 }
}

// How many shots are wholly inside this time.
pub fn Edition.count_within(self, period: Period) -> Int {
  first = @cuts.partition_point(cut => cut < period.start)
  max(0, @cuts.partition_point(cut => cut <= period.end) - 1 - first)
}

pub fn Edition.has_cut(self, time: Int) -> Bool {
  claim result == @cuts.has(time)

  @cuts.get(@cuts.partition_point(cut => cut < time)) == time
}

pub fn Edition.shot_at(self, time: Int) -> Int {
  require 0 <= time < @length()
  claim 0 <= result < @shot_count() and @cuts[result] <= time < @cuts[result + 1]

  @cuts.partition_point(cut => cut <= time) - 1
}

pub fn Edition.episode_at(self, time: Int) -> Episode {
  require 0 <= time < @length()
  claim @episodes.has(result) and result.start <= time < result.end

  @episodes[@episodes.partition_point(episode => episode.end <= time)]
}

pub fn Edition.episode_of(self, shot: Int) -> Episode { @episode_at(@cuts[shot]) }

pub fn Edition.shots_in(self, episode: Episode) -> Span {
  claim if @episodes.has(episode) {
    every shot in 0..@shot_count() {
      result.has(shot) == (episode.start <= @cuts[shot] < episode.end)
    }
  }

  Span { from: @shot_at(episode.start), to: @shot_at(episode.end - 1) + 1 }
}

// Divides a period wherever an episode ends.
pub fn Edition.by_episode(self, period: Period) -> List<Period> {
  claim every piece in result { is_in_an_episode(self, piece) }
  claim every time in period.start..period.end {
    any piece in result { piece.has(time) }
  }

  var periods = List<Period>(), start = period.start
  while start < period.end {
    end = min(period.end, @episode_at(start).end)
    periods.push(Period { start, end })
    start = end
  }

  periods
}

pub spec fn is_in_an_episode(edition: Edition, period: Period) -> Bool {
  any episode in edition.episodes { episode.start <= period.start < period.end <= episode.end }
}

pub fn Edition.starts_episode(self, shot: Int) -> Bool { @episode_of(shot).start == @cuts[shot] }

pub fn Edition.stamp_at(self, time: Int) -> Stamp {
  require 0 <= time < @length()
  claim every listed in @episodes {
    if listed.start <= time < listed.end {
      result == Stamp { episode: listed.number, offset: time - listed.start }
    }
  }

  episode = @episode_at(time)
  Stamp { episode: episode.number, offset: time - episode.start }
}

pub type StampError = no_such_episode | past_the_end(length: Int)

pub fn Edition.time_of(self, stamp: Stamp) -> Int {
  require stamp.offset >= 0
  claim succeeds == any episode in @episodes {
    episode.number == stamp.episode and stamp.offset < episode.end - episode.start
  }

  claim if succeeds { 0 <= result < @length() and @stamp_at(result) == stamp }

  episode =
    @episodes.first_where(it => it.number == stamp.episode) else fail StampError.no_such_episode
  length = episode.end - episode.start
  if stamp.offset >= length { fail StampError.past_the_end(length) }
  episode.start + stamp.offset
}

// The name that the list gave to the scene that has this shot, if it gave one.
pub fn Edition.scene_name(self, shot: Int) -> Text? {
  scene = try @scenes.get(@scenes.partition_point(it => it.shots.to <= shot))
  if scene.shots.has(shot) { scene.name } else { none }
}
