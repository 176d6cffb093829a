// A client's case, which is open, solved or cold.
import icons { Icon }
import ../game
import ../rules/facts { Question }
import ../rules/finishing { cost_to_finish }
import ../rules/season { Case, Proof }
import ./findings { topic_icon }
import ./portrait { Portrait }
import ./spotlight

pub view CaseFile(case: Case) {
  live is_solved = game.agency.closures.has(case.story)
  live is_cold = game.agency.is_cold(case)

  <article
    id="case-{case.story.name}"
    tabindex="-1"
    class.solved={@is_solved}
    class.cold={@is_cold}
  >
    <h2>{case.story.title}</h2>
    if @is_solved {
      <Ending case={case}/>
      <p class="stamp">"Solved · £{case.fee} paid"</p>
    } else {
      <p class="plea">"“{case.story.plea}” " <cite>{case.story.client}</cite></p>
      if @is_cold {
        <p class="stamp">"Gone cold · £{case.fee} lost"</p>
      } else {
        <ul aria-label="Any one of these proofs closes the case">
          for index, proof in case.proofs key index { <ProofRow case={case} proof={proof}/> }
        </ul>
        <Terms case={case}/>
      }
    }
  </article>
}

pub view Ending(case: Case) {
  <div class="ending">
    <Portrait villager={case.culprit}/>
    <p><strong>{case.culprit.title}</strong> " {case.story.ending}"</p>
  </div>
}

table deadline_words(days_after_today: Int) -> Text {
  0    => "Due tonight"
  1    => "Due tomorrow"
  else => "Due in {days_after_today} days"
}

view Terms(case: Case) {
  if game.agency.can_close(case) {
    <button class="collect" on.click={game.close(case.story)}>
      "Name the culprit, collect £{case.fee}"
    </button>
  } else {
    <p class="terms">
      <strong class="fee">"£{case.fee} fee"</strong>
      if case.arrives == game.agency.day { <span class="new">"New"</span> }
      <span class="deadline" class.urgent={case.deadline == game.agency.day}>
        {deadline_words(case.deadline - game.agency.day)}
      </span>
    </p>
  }
}

view ProofRow(case: Case, proof: Proof) {
  live is_finished = game.agency.missing(proof).is_empty()
  live cost = cost_to_finish(game.agency, case, proof)

  <li class.finished={@is_finished} class.too-late={@cost is none}>
    for question in proof key question.index() { <Clue question={question}/> }
    <span class="to-go">
      if @is_finished { "Proved" } else if @cost is some(cost) { "£{cost}" } else { "Too late" }
    </span>
  </li>
}

view Clue(question: Question) {
  live is_pinned = game.agency.pins.has(question)
  live label = if @is_pinned {
    "{question.title()} is on the board"
  } else {
    "Needs {question.title()}"
  }

  <button
    class="plain clue topic-{question.topic.name}"
    class.lit={spotlight.is_pointed_at(question)}
    class.pinned={@is_pinned}
    aria-label={@label}
    aria-pressed={game.picks.has(question)}
    aria-disabled={@is_pinned or not game.can_go_out}
    data-tip={@label}
    on.click={game.pick(question)}
    on.pointerenter={spotlight.point_at_fact(question)}
    on.pointerleave={spotlight.point_at_fact(none)}
  >
    <Portrait villager={question.villager}/>
    <Icon name={topic_icon(question.topic)}/>
  </button>
}
