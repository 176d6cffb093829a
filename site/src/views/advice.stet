// How to play. The notes hang in the board's empty places until cases arrive to cover them.
import icons { Icon }
import ../rules/agency { odd_job_pay }
import ../rules/rival
import ../rules/season { last_day }

pub type Tip = goal | proofs | overlap

pub view Note(tip: Tip) {
  <aside class="note">
    match tip {
      :goal => {
        <h3>"Welcome, detective"</h3>
        <p>"Out-earn {rival.name} in the {last_day} days before the fête."</p>
        <p>
          "You get one outing a day. Pick price tags from one row or one column, and pay. Each fact stays up for good."
        </p>
      }
      :proofs => {
        <h3>"Closing a case"</h3>
        <p>
          "Each line of faces on a case is a proof. Pin up every fact in "
          <b>"any one line"</b>
          " by the deadline, and the fee is yours."
        </p>
        <p>"Click one of those faces to pick its tag."</p>
      }
      :overlap => {
        <h3>"One case seldom pays"</h3>
        <p>"So buy facts that serve several."</p>
        <p><Icon name={icons.user}/> " counts the clients who could use a fact now."</p>
        <p class="flame">
          <Icon name={icons.flame}/>
          " is gossip. The hotter it is, the more future cases could use it."
        </p>
      }
    }
  </aside>
}

pub view Advice() {
  <div class="advice">
    for tip in Tip.all { <Note tip={tip}/> }
  </div>
  <p>
    "A day with no outing earns £{odd_job_pay} from an odd job. If you forget to name a culprit, "
    "the fee is collected for you that night. Point at a fact or a case to follow its string."
  </p>
}
