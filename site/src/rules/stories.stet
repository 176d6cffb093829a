// The comedy of each case. An ending follows the culprit's name, so it has to suit any villager.
import json { Json }

pub table Story | title: Str              | client: Str          | plea: Str                                        | ending: Str {
  marrows       | "The Missing Marrows"   | "Mr Dibble"          | "Eleven of them, gone. They all had names."      | "hollowed out the marrows and is running a canoe club."
  trophies      | "The Swapped Trophies"  | "Mrs Pectin"         | "My damson jam has been named Best Boar."        | "swapped the cups so that the boar would feel appreciated."
  tuba          | "The Stolen Tuba"       | "The Silver Band"    | "We are all pah and no oom."                     | "has been forcing rhubarb in the tuba since March."
  gnomes        | "The Advancing Gnomes"  | "Miss Twitch"        | "Every morning they are a foot nearer."          | "is restaging Waterloo, and your lawn is Belgium."
  clock         | "The Thirteenth Chime"  | "The Verger"         | "The church clock is making up hours."           | "added an hour to the day, to fit in a second lunch."
  ducks         | "The Extra Duck"        | "The Pond Warden"    | "We had nine. Nobody will say which is new."     | "planted a wooden duck to overhear the bench."
  scones        | "The Sabotaged Scones"  | "The Tea Rooms"      | "One was dropped, and it broke a flagstone."     | "put cement in the flour, being short of a rockery."
  scarecrow     | "The Dapper Scarecrow"  | "Farmer Mudge"       | "It has a dinner jacket. The crows feel shabby." | "sends the scarecrow to dull parties as a stand-in."
  letters       | "The Kind Letters"      | "Mr Grimble"         | "Someone says I have nice ears. Make it stop."   | "bought a poison pen, but hadn't the heart."
  bells         | "The Silent Morris Men" | "The Squire"         | "With no bells, we keep startling people."       | "packed every bell with Stilton, and would do it again."
  sheep         | "The Lilac Sheep"       | "Shepherd Bo"        | "It suits them, but that isn't the point."       | "wanted a lilac cardigan, and likes to plan ahead."
  raffle        | "The Immortal Sherry"   | "The Raffle Club"    | "The same bottle has been first prize since 1938." | "drank it years ago, and tops it up with cold tea."
  signpost      | "The Lying Signpost"    | "A Lost Cyclist"     | "All four arms point here. It's been a month."   | "turned the sign, as the cricket team was a man short."
  library       | "The Lost Last Pages"   | "The Librarian"      | "Forty whodunnits, and nobody dunnit."           | "tore out the endings to protect a butler."
  parrot        | "The Indiscreet Parrot" | "Admiral Spume"      | "He has started reading out my bank balance."    | "has been giving the parrot evening classes."
  cheese        | "The Uphill Cheese"     | "The Dairy"          | "We rolled it down. It came back."               | "fitted the cheese with a clockwork motor."
  bees          | "The Absent Bees"       | "Mrs Drone"          | "Not a word. Not so much as a note."             | "lured the bees away with shorter hours."
  hedge         | "The Rude Topiary"      | "Judge Privet"       | "It was a peacock when I went to bed."           | "was attempting a lighthouse, and is very sorry."
  tortoise      | "The Speeding Tortoise" | "Master Timothy"     | "Gerald has had a summons from the police."      | "gave the tortoise's name when stopped on the bypass."
  ghost         | "The Tidy Ghost"        | "The Dog and Trowel" | "It moans all night and does the ironing."       | "sleepwalks, in a sheet, and can't abide a crease."
  wellies       | "The Left Wellingtons"  | "The Ramblers"       | "We can only walk in circles."                   | "needed the boots to practise for the welly throwing."
  maypole       | "The Shrinking Maypole" | "The Infant School"  | "The children are dancing on their knees."       | "has been sawing off an inch a night for coasters."
  pudding       | "The Ticking Pudding"   | "Cook"               | "It's been at it since Stir-up Sunday."          | "had no sixpence, and stirred in a pocket watch."
  bench         | "The Wandering Bench"   | "Mr and Mrs Doze"    | "We nodded off by the pond and woke in Devon."   | "hitched the bench to the milk lorry for some peace."
  mastermind    | "The Hidden Mastermind" | "Scotland Yard"      | "One village can't be this silly by accident."   | "planned the whole crime wave, to get out of running the tombola."
}

pub Story is Json

// Every season begins with these, and ends with the mastermind.
pub const openers: List<Story> = [:marrows, :trophies, :tuba]
