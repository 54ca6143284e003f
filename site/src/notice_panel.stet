// What a district's board says of its latest notice.
import calls
import icons { Icon }
import ../../src/boards { Board, NoticeId }
import ../../src/notices
import ./duty_card { day_and_time }

pub view NoticePanel(board: Board) {
  match board.hearing {
    :no_notice => {}
    :waiting(latest, since, required_again) => <div class="waiting">
      <div role="status">
        <h2><Icon name={icons.bell_ring}/>"Not acknowledged"</h2>
        if not required_again.is_empty() {
          <p><b>"Required again, so keep these in place:"</b></p>
          <ul class="required-again">
            for i, title in required_again key i { <li class="typed">{title}</li> }
          </ul>
        }
        <p>
          "The state office has been waiting to hear from this district since {day_and_time(since)}."
        </p>
      </div>
      if not board.may_manage { <AcknowledgeButton latest={latest}/> }
    </div>
    :acknowledged(author, at) => <p class="heard muted typed" role="status">
      <Icon name={icons.check}/>"Acknowledged by {author}, {day_and_time(at)}"
    </p>
  }
}

view AcknowledgeButton(latest: NoticeId) {
  live decision = calls.deciding_on(latest)

  <button class="primary" on.click={await Server.notices.acknowledge(@decision.seen)}>
    "Acknowledge"
  </button>
}
