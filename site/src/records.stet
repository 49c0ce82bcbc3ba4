// The most stars that the player has won at each village, which the browser keeps.
import json { Json }
import storage
import ./rules/village { Village }

data Records { stars: Map<Text, Int> = Map() }
Records is Json

live records = storage.slot("ballots-across-the-river.records", Records {})

pub fn best_stars(village: Village) -> Int { @records.value.stars.get(village.name) else 0 }

pub fn record(village: Village, stars: Int) {
  @records.change(it => it.stars[village.name] = max(stars, it.stars.get(village.name) else 0))
}
