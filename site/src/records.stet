// The most that the player has earned in each shift, which the browser keeps.
import json { Json }
import storage
import ./rules/rota { Job }

data Records { best_cents: Map<Text, Int> = Map() }
Records is Json

live saved = storage.slot("mind-the-step", Records {})

fn key_of(job: Job) -> Text {
  match job {
    :duty(duty) => duty.name
    :full_house(number) => "full_house {number}"
  }
}

pub fn best_cents(job: Job) -> Int { @saved.value.best_cents.get(key_of(job)) else 0 }

pub fn enter(job: Job, cents: Int) {
  key = key_of(job)
  @saved.change(records => {
    records.best_cents[key] = max(cents, records.best_cents.get(key) else 0)
  })
}
