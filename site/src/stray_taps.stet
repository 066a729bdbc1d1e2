// Tapping a day can bring a button up under the finger, just where the next day was. So for a
// moment after that, every button that saves, agrees or discards is disabled.

// A tap that begins within 0.7 seconds has time to end, and the buttons are back within a second.
const pause = 850ms

pub live is_too_soon = note_tap.running

pub action note_tap() {
  restart if running

  await sleep(pause)
}
