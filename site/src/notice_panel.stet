// What a district's board says of its latest notice.
import icons { Icon }
import ../../src/boards { Board, NoticeId }
import ../../src/notices
import ./duty_card { day_and_time }
import ./stops { stopping_once }

// This shows nothing unless the district has acknowledged.
pub view Acknowledged(board: Board) {
  if board.hearing is :acknowledged(author, at) {
    <p class="heard muted typed" role="status">
      <Icon name={icons.check}/>"Acknowledged by {author}, {day_and_time(at)}"
    </p>
  }
}

// This shows nothing unless the district is waiting. For as long as it's drawn, it remembers which
// notice its officer has looked at, so `DistrictBoard` decides when that's forgotten.
pub view Waiting(board: Board, latest: NoticeId) {
  live decision = stopping_once(:acknowledgement, latest)

  fn acknowledge() {
    await Server.notices.acknowledge(@decision.press()) catch e { @decision.refused(e) }
  }

  if board.hearing is :waiting(_, since, required_again) {
    <div class="waiting">
      <div role="status">
        <h2><Icon name={icons.bell_ring}/>"Not acknowledged"</h2>
        if not required_again.is_empty() {
          <p><b>"Required again, so keep these in place:"</b></p>
          <ul class="required-again">
            for i, title in required_again key i { <li class="typed">{title}</li> }
          </ul>
        }
        <p>
          "The state office has been waiting to hear from this district since {day_and_time(since)}."
        </p>
      </div>
      if not board.may_manage {
        <button class="primary" on.click={await acknowledge()}>"Acknowledge"</button>
      }
    </div>
  }
}
