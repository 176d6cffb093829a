// Saves as earlier pages wrote them. People's browsers hold such text, so it's written out here.

// A save with every kind of move, as the first release wrote it.
pub fn first_release_save() -> Text {
  moves = [
    `{"follow":[{"archive":"past"},[{"villager":"vicar","topic":"past"},{"villager":"baker","topic":"past"}]]}`,
    `{"close":"trophies"}`,
    `"end_day"`,
    `{"install":"teapot"}`,
    `{"follow":[{"interview":"major"},[{"villager":"major","topic":"shopping"}]]}`,
  ]
  `{"season":1,"moves":[` + moves.join(",") + `]}`
}

// The tests' opening, as the page wrote it before there was a mole.
pub fn save_from_before_the_mole() -> Text {
  moves = [
    `{"follow":[{"archive":"past"},[{"villager":"vicar","topic":"past"},{"villager":"baker","topic":"past"}]]}`,
    `"end_day"`,
    `{"follow":[{"archive":"shopping"},[{"villager":"major","topic":"shopping"},{"villager":"lady","topic":"shopping"}]]}`,
    `"end_day"`,
    `{"follow":[{"archive":"alibi"},[{"villager":"ned","topic":"alibi"},{"villager":"postmistress","topic":"alibi"}]]}`,
    `"end_day"`,
    `{"follow":[{"archive":"grudge"},[{"villager":"vicar","topic":"grudge"},{"villager":"baker","topic":"grudge"}]]}`,
    `{"close":"maypole"}`,
  ]
  `{"season":1,"moves":[` + moves.join(",") + `]}`
}
