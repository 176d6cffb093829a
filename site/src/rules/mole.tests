import crc { crc32 }
import ./deal { deal }
import ./season { Season }

fn tip_offs(season: Season) -> List<TipOff> { season.cases.map(case => season.tip_off(case)) }

// Looks along the tip-off's row of a full board.
fn owner(season: Season, tip_off: TipOff) -> Villager {
  Villager.all.first_where(
    villager => season.truth.fact(Question { villager, topic: tip_off.topic }).answer
      == tip_off.answer
  ) else panic("every card is somebody's")
}

test "in every season the tip-offs all differ, and clear each villager but the mole four times" {
  set_time_limit(120s)
  for number in 1..=9999 {
    season = deal(number)
    expect Set.of(tip_offs(season)).size == 20
    cleared = tip_offs(season).map(tip_off => owner(season, tip_off))
    for villager in Villager.all {
      expect cleared.count(it => it == villager) == if villager == season.plot.mole { 0 } else { 4 }
    }
  }
}

fn is_near(count: Int, expected: Int, percent: Int) -> Bool {
  (count - expected).abs() * 100 <= expected * percent
}

test "each villager is the mole about equally often, whoever the culprits are" {
  set_time_limit(120s)
  seasons = List.filled_by(9999, index => deal(index + 1))
  for mole in Villager.all {
    theirs = seasons.filter(season => season.plot.mole == mole)
    expect is_near(theirs.size, 9999 / 6, 10)
    for position in 0..20 {
      for villager in Villager.all {
        guilty = theirs.count(season => season.cases[position].culprit == villager)
        expect is_near(guilty, theirs.size / 6, 25)

        // Nor does a case's place in the season say whom its tip-off clears.
        cleared = theirs.count(season => season.plot.cards[position].villager == villager)
        expect villager == mole or is_near(cleared, theirs.size / 5, 25)
      }
    }
  }
}

// test/photographs.mjs compares these two seasons.
expect deal(1).plot.mole == :lady and deal(2).plot.mole == :postmistress

// A saved accusation is only a name, so a change here would turn a catch into damages.
test "all 9,999 seasons have the mole and the tip-offs that they always had" {
  set_time_limit(120s)
  var checksum: u32 = 0
  for number in 1..=9999 {
    season = deal(number)
    cards = tip_offs(season).map(tip_off => "{tip_off.topic.name} {tip_off.answer}")
    checksum = crc32(checksum, "{season.plot.mole.name}: {cards.join(", ")}")
  }

  expect checksum == 2649194883
}
