// Made-up lines for the writers to append.
import random { Rng }
import ./log { Service }

// `weight` is how talkative the service is.
pub table Source | weight: F64 {
  api            | 4.0
  auth           | 2.0
  billing        | 1.0
  db             | 2.0
}

pub fn next_line(edit rng: Rng) -> (Service, Text) {
  index = rng.weighted(Source.all.map(source => source.weight)) else panic("weights are positive")
  source = Source.all[index]
  number = rng.between(100, 999)
  text = match source {
    :api => "GET /orders/{number} took {rng.between(2, 90)} ms"
    :auth => "user {number} signed in"
    :billing => "invoice {number} paid"
    :db => "checkpoint wrote {number} pages"
  }

  (source.name, text)
}
