// How to play. The notes hang in the board's empty places until cases arrive to cover them.
import icons { Icon }
import ../rules/agency { damages, odd_job_pay, reward_per_day }
import ../rules/leak { leak_per_night }
import ../rules/rival
import ../rules/season { last_day }

pub type Lesson = goal | proofs | overlap

pub view Note(lesson: Lesson) {
  <aside class="note">
    match lesson {
      :goal => {
        <h3>"Welcome, detective"</h3>
        <p>"Out-earn {rival.name} in the {last_day} days before the fête."</p>
        <p>
          "You get one outing a day. Pick price tags from one row or one column, and pay. Each fact stays up for good."
        </p>
      }
      :proofs => {
        <h3>"Closing a case"</h3>
        <p>
          "Each line of faces on a case is a proof. Pin up every fact in "
          <b>"any one line"</b>
          " by the deadline, and the fee is yours."
        </p>
        <p>"Click one of those faces to pick its tag."</p>
      }
      :overlap => {
        <h3>"One case seldom pays"</h3>
        <p>"So buy facts that serve several."</p>
        <p><Icon name={icons.user}/> " counts the clients who could use a fact now."</p>
        <p class="flame">
          <Icon name={icons.flame}/>
          " is gossip. The hotter it is, the more future cases could use it."
        </p>
      }
    }
  </aside>
}

pub view Advice() {
  <div class="advice">
    for lesson in Lesson.all { <Note lesson={lesson}/> }
  </div>
  <p>
    "A day with no outing earns £{odd_job_pay} from an odd job. If you forget to name a culprit, "
    "the fee is collected for you that night. Point at a fact or a case to follow its string."
  </p>
  <MoleAdvice/>
}

view MoleAdvice() {
  <div class="mole-advice">
    <h3>"There's a mole"</h3>
    <p>
      "One villager is selling your notes to {rival.name}, who make £{leak_per_night} from it each night "
      "until you catch them. It could be anyone, whoever the culprits are."
    </p>
    <p>
      "Each case that you close earns a tip-off, and a cold case gives none. A tip-off is always true, and "
      "quotes a card that isn't the mole's. Find whose card that is, buying it if you must, and they're in "
      "the clear. Your tip-offs are under “The mole”, beside your facts."
    </p>
    <p>
      "Press a portrait to cross it off in pencil, and again to undo that. It's free, and only a note to yourself."
    </p>
    <p>
      "With five cases solved and £{damages} in the purse, you can accuse one villager a day, but never the "
      "same one twice. It uses no outing. If you're right, you get £{reward_per_day} for each day left, "
      "counting today, and the leak stops from that night. If you're wrong, you pay £{damages} in damages. "
      "Once the season is over, it's too late."
    </p>
  </div>
}
