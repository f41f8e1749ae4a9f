// What the inspector is looking at, and what they can do. This knows nothing of keys or layout.
import ./sample { Source, source_count }
import ./station { Station }

pub type Mode = watching | listing_skipped

pub data App { desk: Station, mode: Mode = :watching, source: Source = :furnace }

pub fn App.new(take desk: Station) -> App { App { desk } }

pub fn App.step_source(edit self, steps: Int) {
  @source = Source.at((@source.index() + steps).floor_mod(source_count))
}
