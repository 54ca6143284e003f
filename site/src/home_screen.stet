// The first screen, which depends on who has signed in.
import ../../src/overview
import ../../src/rosters
import ./board_screen { DistrictBoard }
import ./layout { Shell }
import ./state_board { StateBoard }

view HomeScreen() at "/" in Shell {
  live home = await Server.overview.home()
  live rosters = await Server.rosters.list()

  match @home {
    :state(summaries) => <StateBoard summaries={summaries} rosters={@rosters}/>
    :district(board) => <DistrictBoard
      board={board}
      rosters={@rosters}
      key={board.alert.district_id}
    />
    :unposted => {
      <h1>"You haven't been posted to a district yet"</h1>
      <p class="muted">
        "Once the coordinator posts you, your district's duties will appear here."
      </p>
    }
  }
}
