// The folder in which the player works out who the mole is.
import icons { Icon }
import ../game
import ../rules/facts { Fact, Question, Topic, Villager }
import ./accusing { Accusing }
import ./findings { finding, tip_off_words, topic_icon }
import ./portrait { Portrait }

pub view MoleFile() {
  <Accusing/>
  <p id="tip-off-count">
    "You have {game.agency.tip_offs().size.with_noun("tip-off", "tip-offs")}. "
    "Each case that you close earns one. Press a portrait to cross it off in pencil."
  </p>
  <div>
    for topic in Topic.all { <Evidence topic={topic}/> }
  </div>
}

// Matching the tip-offs to the facts is the puzzle, so neither list depends on the other.
view Evidence(topic: Topic) {
  live tip_offs = game.agency.tip_offs().filter(tip_off => tip_off.topic == topic)
  live facts =
    Villager.all.filter_map(villager => game.agency.pins.get(Question { villager, topic })?.fact)

  <section class="evidence topic-{topic.name}" aria-label={topic.title}>
    <h3><Icon name={topic_icon(topic)}/>{topic.title}</h3>
    <ul class="tip-offs" aria-label="Tip-offs">
      for tip_off in @tip_offs key tip_off { <li>{tip_off_words(tip_off)}</li> }
      if @tip_offs.is_empty() { <li class="nothing">"No tip-offs."</li> }
    </ul>
    <ul class="cards" aria-label="Pinned facts">
      for fact in @facts key fact { <Card fact={fact}/> }
      if @facts.is_empty() { <li class="nothing">"No facts pinned up."</li> }
    </ul>
  </section>
}

view Card(fact: Fact) {
  <li class="known">
    <Portrait villager={fact.question.villager}/>
    <p><small>{fact.question.villager.title}</small> " " <b>{finding(fact).caption}</b></p>
  </li>
}
