// The words and the picture for each fact.
import icons { Drawing }
import ../rules/agency { Agency }
import ../rules/facts { Answer, Fact, Topic }
import ../rules/mole { TipOff }

// There are six rows for each topic, in the order of the topics. A sentence follows a villager's
// name.
pub table Finding | icon: Drawing        | caption: Str              | sentence: Str {
  belfry          | icons.bell           | "Stuck in the belfry"     | "spent Saturday night stuck in the belfry, too polite to ring."
  tango           | icons.music          | "Secret tango class"      | "spent Saturday night at a tango class, under the name Raoul."
  pond            | icons.waves          | "Standing in the pond"    | "spent Saturday night standing in the pond, “thinking”."
  oak             | icons.tree_deciduous | "Up the big oak"          | "spent Saturday night up the big oak, with sandwiches."
  bus             | icons.bus            | "Asleep on the bus"       | "spent Saturday night asleep on the bus, and went round nine times."
  pig             | icons.piggy_bank     | "Reading to a pig"        | "spent Saturday night reading Dickens to a pig."
  tunnel          | icons.shovel         | "Half a tunnel"           | "has filled the shed with earth, and denies that there's a tunnel."
  keys            | icons.key_round      | "Everyone's spare keys"   | "has filled the shed with everyone's spare keys, filed by weakness."
  rocket          | icons.rocket         | "A smallish rocket"       | "has filled the shed with a rocket. It's “for the slugs”."
  still           | icons.flask_conical  | "Parsnip gin"             | "has filled the shed with parsnip gin. The roof is the third this year."
  disguises       | icons.venetian_mask  | "Forty disguises"         | "has filled the shed with forty disguises, all of them bishops."
  umbrellas       | icons.umbrella       | "Every lost umbrella"     | "has filled the shed with every umbrella lost since the Coronation."
  rosette         | icons.award          | "Came second"             | "broods on one thing: coming second, in a class of one."
  goose           | icons.bird           | "Feud with a goose"       | "broods on one thing: a certain goose. The goose knows why."
  dish            | icons.cooking_pot    | "Unreturned casserole"    | "broods on one thing: a casserole dish, lent in 1947."
  pantomime       | icons.drama          | "Back end of the horse"   | "broods on one thing: twelve pantomimes as the back of the horse."
  umpire          | icons.gavel          | "Was never out"           | "broods on one thing: being given out, and has drawn diagrams."
  card            | icons.mail_x         | "No card at Christmas"    | "broods on one thing: a Christmas card signed only “Regards”."
  treacle         | icons.amphora        | "Nine gallons of treacle" | "last bought nine gallons of treacle and a paintbrush."
  ladder          | icons.moon           | "A “quiet” ladder"        | "last bought a ladder, after asking which was the quietest."
  magnet          | icons.magnet         | "A very large magnet"     | "last bought a very large magnet, and left with the till attached."
  manual          | icons.book_open      | "Crime for Beginners"     | "last bought Crime for Beginners, and asked for a receipt."
  kippers         | icons.fish           | "Red herrings"            | "last bought six herrings and a tin of red paint."
  boots           | icons.footprints     | "Backward boots"          | "last bought boots with the soles on backward."
  circus          | icons.tent           | "Human cannonball"        | "came here from the circus, after a short career as a cannonball."
  spy             | icons.binoculars     | "Spied for Belgium"       | "came here to spy for Belgium, which has since asked them to stop."
  pirate          | icons.anchor         | "Canal pirate"            | "came here after years of piracy on the Grand Union Canal."
  throne          | icons.crown          | "Briefly royal"           | "came here after ruling a small country, by mistake, for a weekend."
  yodel           | icons.mountain       | "Banned yodeller"         | "came here after being banned from yodelling in four cantons."
  forger          | icons.palette        | "Forged doilies"          | "came here after serving six months for forging doilies."
}

fn row(topic: Topic, answer: Answer) -> Finding { Finding.all[Int(topic) * 6 + answer] }

pub fn finding(fact: Fact) -> Finding { row(fact.question.topic, fact.answer) }

// This carries "no fact contradicts another" from the answers' numbers to the rows above.
pub proof fn no_finding_is_up_twice(agency: Agency) {
  claim every first, a in agency.pins {
    every second, b in agency.pins { first == second or finding(a.fact) != finding(b.fact) }
  }
}

pub fn sentence(fact: Fact) -> Text { "{fact.question.villager.title} {finding(fact).sentence}" }

pub fn tip_off_words(tip_off: TipOff) -> Text {
  "{tip_off.topic.title}: it isn't the one with “{row(tip_off.topic, tip_off.answer).caption}”."
}

pub table topic_icon(topic: Topic) -> Drawing {
  :alibi    => icons.clock
  :shed     => icons.warehouse
  :grudge   => icons.zap
  :shopping => icons.shopping_basket
  :past     => icons.hourglass
}
