// What a district's board says of its latest notice.
import icons { Icon }
import ../../src/boards { Board }
import ./duty_card { day_and_time }

pub view NoticePanel(board: Board) {
  if board.hearing is :waiting(_, since, required_again) {
    <div class="waiting" role="status">
      <div>
        <h2><Icon name={icons.bell_ring}/>"Not acknowledged"</h2>
        if not required_again.is_empty() {
          <p><b>"Required again, so keep these in place:"</b></p>
          <ul class="required-again">
            for i, title in required_again key i { <li class="typed">{title}</li> }
          </ul>
        }
        <p>
          "The state office has been waiting to hear from this district since {day_and_time(since)}."
        </p>
      </div>
    </div>
  }
}
