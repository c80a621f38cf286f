// The most stars that each call has earned in this browser.
import json { Json }
import storage
import ./rules/calls { Call }

type Stars = Int where 0 <= it <= 3

// The keys are the calls' names.
data Records { stars: Map<Text, Stars> = Map() }
Records is Json

live saved = storage.slot("records", Records {})

pub fn best(call: Call) -> Int { @saved.value.stars.get(call.name) else 0 }

pub fn note(call: Call, stars: Stars) {
  @saved.change(it => it.stars[call.name] = max(stars, it.stars.get(call.name) else 0))
}
