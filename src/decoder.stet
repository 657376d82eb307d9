// The whole way from a recording's bytes to what was seen in it.
import ./bursts { BurstReader, Sighting }
import ./edges { EdgeFinder, Event, MinStep }
import ./timebase { Timebase }

pub type Decoder { finder: EdgeFinder, reader: BurstReader, events: List<Event> = [] }

pub fn Decoder.new(timebase: Timebase, min_step: MinStep) -> Decoder {
  Decoder { finder: EdgeFinder.new(timebase, min_step), reader: BurstReader.new(timebase) }
}

// Takes the next bytes of the recording, and passes on each sighting that they complete.
pub fn Decoder.feed(edit self, bytes: [u8], handle: fn(Sighting)) {
  @events.clear()
  @finder.feed(bytes, edit @events)
  for event in @events {
    if @reader.push(event) is some(sighting) { handle(sighting) }
  }
}

// Returns the sighting that the end of the recording cut off.
pub fn Decoder.finish(edit self) -> Sighting? { @reader.finish() }

pub fn Decoder.has_half_sample(self) -> Bool { @finder.has_half_sample() }
