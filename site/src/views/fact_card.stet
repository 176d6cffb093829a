// A fact's place on the board, which has a price tag until the fact is bought.
import icons { Icon }
import ../game
import ../rules/facts { Fact, Question }
import ../rules/gossip { clients_wanting, gossip_about, overheard }
import ../rules/outing { tag_price }
import ./findings { finding, sentence }
import ./spotlight

pub view FactPlace(question: Question) {
  <div
    class="place topic-{question.topic.name}"
    id="place-{question.villager.name}-{question.topic.name}"
    class.lit={spotlight.lights_up(question)}
    on.pointerenter={spotlight.point_at_fact(question)}
    on.pointerleave={spotlight.point_at_fact(none)}
    on.focusin={spotlight.point_at_fact(question)}
    on.focusout={spotlight.point_at_fact(none)}
  >
    if game.agency.pins.get(question) is some(pin) {
      <FactCard fact={pin.fact}/>
    } else {
      <PriceTag question={question}/>
    }
    <span class="pin"></span>
  </div>
}

view FactCard(fact: Fact) {
  <button class="plain fact" aria-label={sentence(fact)} data-tip={sentence(fact)}>
    <Icon name={finding(fact).icon}/>
    <span>{finding(fact).caption}</span>
  </button>
}

view PriceTag(question: Question) {
  live price = tag_price(game.agency, game.picks, question)
  live clients = clients_wanting(game.agency, question)
  live talk = gossip_about(game.agency, question)
  live exact = overheard(game.agency, question)
  live future = if @exact is some(count) {
    count.with_noun("future case", "future cases")
  } else {
    "{@talk.words}"
  }

  <button
    class="plain tag"
    id="tag-{question.villager.name}-{question.topic.name}"
    aria-label={question.title()}
    aria-pressed={game.picks.has(question)}
    aria-disabled={not game.can_go_out}
    data-tip="£{@price}. Wanted by {@clients.with_noun("client", "clients")} now, and {@future}."
    on.click={game.pick(question)}
  >
    <span class="price">"£{@price}"</span>
    <span class="gossip">
      for _ in 0..@talk.flames { <Icon name={icons.flame}/> }
      if @exact is some(count) { "{count}" }
    </span>
    if @clients > 0 {
      <span class="clients" class.several={@clients > 1}>
        <Icon name={icons.user}/>"{@clients}"
      </span>
    }
  </button>
}
