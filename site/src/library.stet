// The series that's open.
import ./analysis { Analysis }
import ./sample/plot
import ./sample/studio
import ./shot_list

pub var title: Text = plot.title
pub var analysis = sample()

fn sample() -> Analysis {
  series = studio.produce(plot.seed)
  Analysis(shot_list.read(series.original_list()), shot_list.read(series.recut_list())) catch e {
    panic("the supplied lists can be read")
  }
}
