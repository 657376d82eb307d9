// The whole way from a recording's bytes to what was seen in it.
import ./bursts { BurstReader, Edge, Sighting }
import ./edges { EdgeFinder, Event, MinStep }
import ./timebase { Timebase }

pub type Decoder { finder: EdgeFinder, reader: BurstReader, events: List<Event> = [] }

pub fn Decoder.new(timebase: Timebase, min_step: MinStep) -> Decoder {
  Decoder { finder: EdgeFinder.new(timebase, min_step), reader: BurstReader.new(timebase) }
}

spec fn burst_after(burst: [Edge], events: [Event]) -> [Edge] {
  event = events.last() else return burst
  bursts.with_event(burst_after(burst, events[..events.size - 1]), event)
}

// Takes the next bytes of the recording, and passes on each sighting that they complete.
pub fn Decoder.feed(edit self, bytes: [u8], handle: fn(Sighting)) {
  claim @finder.recording == old @finder.recording + bytes

  // The reader gets the events of these bytes, each once and in order.
  claim before EdgeFinder.feed(_, _, events) { events.is_empty() }
  claim BurstReader.push.calls.size == @events.size
  claim @reader.burst == burst_after(old @reader.burst, @events)

  @events.clear()
  @finder.feed(bytes, edit @events)
  for event in @events {
    if @reader.push(event) is some(sighting) { handle(sighting) }
  }
}

// Returns the sighting that the end of the recording cut off.
pub fn Decoder.finish(edit self) -> Sighting? { @reader.finish() }

pub fn Decoder.has_half_sample(self) -> Bool { @finder.has_half_sample() }
