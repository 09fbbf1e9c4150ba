// The tests of this module's calls are in tests/. Their models of a set and a roster need a seed's
// tries one at a time, which no public call gives, so these helpers do.

pub fn growing_rng(seed: Int) -> random.Rng { random.stream(seed, growing_stream) }
pub fn breeding_rng(seed: Int) -> random.Rng { random.stream(seed, breeding_stream) }

pub fn next_grown(
  template: Template,
  fill: Percent,
  min_size: Size,
  edit rng: random.Rng,
) -> Emblem {
  Emblem { body: bodies.grow(template.layout.value, fill, min_size, edit rng), template }
}

pub fn next_bred(
  mother: Emblem,
  father: Emblem,
  mutation: Percent,
  edit rng: random.Rng,
) -> Emblem {
  require mother.template == father.template

  body = bodies.breed(mother.template.layout.value, mother.body, father.body, mutation, 0, edit rng)
  Emblem { body, template: mother.template }
}
