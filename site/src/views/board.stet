// The corkboard, with a column for each villager and a row for each topic.
import icons { Icon }
import ../game
import ../rules/deal { places }
import ../rules/facts { Question, Topic, Villager }
import ../rules/season { Case }
import ./advice { Lesson, Note }
import ./case_file { CaseFile }
import ./fact_card { FactPlace }
import ./findings { topic_icon }
import ./layout { case_in_place }
import ./photo { Photo }
import ./red_string { RedString }
import ./spotlight

pub view Board() {
  <div class="board">
    <section class="village" aria-label="Facts">
      <p class="corner">"The usual suspects"</p>
      for villager in Villager.all { <Mugshot villager={villager}/> }
      for topic in Topic.all {
        <TopicLabel topic={topic}/>
        for villager in Villager.all { <FactPlace question={Question { villager, topic }}/> }
      }
      <RedString/>
    </section>
    <Caseload/>
    <section class="cases" aria-label="Cases">
      for place in 0..places { <CasePlace place={place}/> }
    </section>
  </div>
}

// A narrow screen has room for only one or two of the cases at a time.
view Caseload() {
  live open = game.agency.open_cases()
  live due = @open.count(case => case.deadline == game.agency.day)
  live ready = @open.count(case => game.agency.can_close(case))

  <ul class="caseload" aria-label="How the cases stand">
    <li>"{@open.size} open"</li>
    <li class.due={@due > 0}>"{@due} due tonight"</li>
    <li class.ready={@ready > 0}>"{@ready} ready to close"</li>
  </ul>
}

view CasePlace(place: Int) {
  live case = case_in_place(game.agency, place)

  <div
    class="case-place"
    class.old={@case is some(case) and ended_before_today(case)}
    on.pointerenter={spotlight.point_at_place(place)}
    on.pointerleave={spotlight.point_at_place(none)}
    on.focusin={spotlight.focus_on_place(place)}
    on.focusout={spotlight.focus_on_place(none)}
  >
    if @case is some(case) {
      <CaseFile key={case.story} case={case}/>
    } else {
      <Note lesson={Lesson.all[place % Lesson.all.size]}/>
    }
    <span class="pin"></span>
  </div>
}

fn ended_before_today(case: Case) -> Bool {
  (game.agency.closures.get(case.story)?.day else case.deadline) < game.agency.day
}

view Mugshot(villager: Villager) {
  live guilt = game.agency.closures.count((_, closure) => closure.case.culprit == villager)

  <div class="suspect" id="suspect-{villager.name}">
    <figure data-tip={villager.role}>
      <Photo villager={villager}/>
      <figcaption>{villager.title}</figcaption>
      if @guilt > 0 { <span class="guilt">"Did it ×{@guilt}"</span> }
    </figure>
    <span class="pin"></span>
  </div>
}

view TopicLabel(topic: Topic) {
  <p class="topic topic-{topic.name}"><Icon name={topic_icon(topic)}/><span>{topic.title}</span></p>
}
