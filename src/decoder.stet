// The whole way from a recording's bytes to what was seen in it.
import ./bursts { BurstReader, Edge, Sighting }
import ./edges { EdgeFinder, Event, MinStep }
import ./sieve { Sieve }
import ./timebase { Timebase }
import ./triggers { Awaited }

pub type Decoder { finder: EdgeFinder, reader: BurstReader, sieve: Sieve, events: List<Event> = [] }

pub fn Decoder.new(timebase: Timebase, min_step: MinStep) -> Decoder {
  Decoder {
    finder: EdgeFinder.new(timebase, min_step),
    reader: BurstReader.new(timebase),
    sieve: Sieve.new(),
  }
}

spec fn burst_after(burst: [Edge], events: [Event]) -> [Edge] {
  event = events.last() else return burst
  bursts.with_event(burst_after(burst, events[..events.size - 1]), event)
}

// Takes the next bytes of the recording, and passes on the sightings that they complete, apart from
// faint blinks.
pub fn Decoder.feed(edit self, bytes: [u8], handle: fn(Sighting)) {
  claim @finder.signal.recording == old @finder.signal.recording + bytes

  // The reader gets the events of these bytes, each once and in order.
  claim before EdgeFinder.feed(_, _, events) { events.is_empty() }
  claim BurstReader.push.calls.size == @events.size
  claim @reader.burst == burst_after(old @reader.burst, @events)

  @events.clear()
  @finder.feed(bytes, edit @events)
  for event in @events {
    if @reader.push(event) is some(sighting) and @sieve.admit(sighting, @reader.marker_height()) {
      handle(sighting)
    }
  }
}

// A new onset is an edge, and those are only found in the samples that are kept, or still to come.
pub fn Decoder.awaited(self) -> Awaited {
  Awaited { current: @reader.onset(), earliest_new: @finder.signal.kept_from }
}

// Returns the sighting of any burst that was still going on when the recording ended.
pub fn Decoder.take_unfinished(edit self) -> Sighting? { @reader.finish(@finder.current_run()) }

// Returns that sighting, unless it's of faint blinks.
pub fn Decoder.finish(edit self) -> Sighting? {
  claim Decoder.take_unfinished.calls.size == 1
  claim Sieve.admit.calls.size
    == Decoder.take_unfinished.calls.count(call => call.result is some(some(_)))
  claim Int(result is not none) == Sieve.admit.calls.count(call => call.result is some(true))

  sighting = try @take_unfinished()
  if @sieve.admit(sighting, none) { sighting } else { none }
}
