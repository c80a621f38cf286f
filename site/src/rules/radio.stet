// What's said on the radio, by the crew or by the driver.

// `at` is the tick in which it was said. An alarm stands out on the page.
pub data Message { at: Int, speaker: Text, text: Text, is_alarm: Bool }
