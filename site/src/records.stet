// The most that the player has earned in each shift, which the browser keeps.
import json { Json }
import storage
import ./rules/rota { Duty }

// The key is a Duty's name.
data Records { best_cents: Map<Text, Int> = Map() }
Records is Json

live saved = storage.slot("mind-the-step", Records {})

pub fn best_cents(duty: Duty) -> Int { @saved.value.best_cents.get(duty.name) else 0 }

pub fn enter(duty: Duty, cents: Int) {
  @saved.change(records => {
    records.best_cents[duty.name] = max(cents, records.best_cents.get(duty.name) else 0)
  })
}
