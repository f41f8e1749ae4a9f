// What the inspector is looking at, and what they can do. This knows nothing of keys or layout.
import ./baseline { Baseline }
import ./sample { Measure, Sample, Source, Tray, source_count }
import ./station { Station }

pub type Mode = watching | listing_skipped

pub data App {
  desk: Station,
  mode: Mode = :watching,
  source: Source = :furnace,
  measure: Measure = :weight,
  // The tray under the cursor, or none to follow the latest.
  cursor: Tray? = none,
}

pub fn App.new(take desk: Station) -> App { App { desk } }

pub fn App.samples(self) -> [Sample] { @desk.gauge.samples }

// The baseline that a tray is drawn against.
pub fn App.baseline_for(self, tray: Tray) -> Baseline? { @desk.log.approval_for(tray)?.baseline }

pub fn App.has_limits(self) -> Bool { @baseline_for(0) is not none }

// The index of the sample under the cursor, if there are any.
pub fn App.cursor_index(self) -> Size? {
  last = try Size.of(@samples().size - 1)
  tray = @cursor else return last
  min(@samples().partition_point(taken => taken.tray < tray), last)
}

pub fn App.step_cursor(edit self, steps: Int) {
  from = @cursor_index() else return
  to = max(from + steps, 0)
  @cursor = if to < @samples().size - 1 { @samples()[to].tray } else { none }
}

pub fn App.step_source(edit self, steps: Int) {
  @source = Source.at((@source.index() + steps).floor_mod(source_count))
}

pub fn App.switch_measure(edit self) {
  @measure = if @measure is :weight { :diameter } else { :weight }
}
