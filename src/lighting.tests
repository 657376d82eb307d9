// Adds stray light to the tests' readings.
import math { pi }

// Adds light from sample `from` until just before `to`, where there are any. The sensor saturates.
pub fn lit(take readings: List<Int>, from: Int, to: Int, added: Int) -> List<Int> {
  for at in max(from, 0)..min(to, readings.size) {
    readings[at] = min(readings[at] + added, 32_767)
  }

  readings
}

// Adds light that goes off and on at 50 Hz.
pub fn hummed(take readings: List<Int>, from: Int, to: Int, added: Int, rate: Int) -> List<Int> {
  for at in from..to { readings[at] += added * (at * 100 / rate % 2) }
  readings
}

// Adds light that rises as half a cosine wave over these samples, and then stays.
pub fn faded_up(readings: [Int], from: Int, samples: Int, added: Int) -> List<Int> {
  List.filled_by(readings.size, at => {
    share = (1.0 - (pi * F64((at - from).clamp(0, samples)) / F64(samples)).cos()) / 2.0
    readings[at] + (share * F64(added)).round().to_int_clamped(0, added)
  })
}
