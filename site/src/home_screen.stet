// The first screen, which depends on who has signed in.
import ../../src/overview
import ./board_screen { DistrictBoard }
import ./layout { Shell }
import ./state_board { StateBoard }

view HomeScreen() at "/" in Shell {
  live home = await Server.overview.home()

  match @home {
    :state(summaries) => <StateBoard summaries={summaries}/>
    :district(board) => <DistrictBoard board={board} key={board.alert.district_id}/>
    :unposted => {
      <h1>"You haven't been posted to a district yet"</h1>
      <p class="muted">
        "Once the coordinator posts you, your district's duties will appear here."
      </p>
    }
  }
}
