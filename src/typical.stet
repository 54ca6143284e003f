// Typical duties, which a new office can start from and then edit.
import ./rows { Definition }

pub const duties: List<Definition> = [
  Definition {
    level: :green,
    title: "Send the daily rainfall report",
    how: "Send the rain gauge and reservoir readings to the state office by 9 each morning.",
    hours_allowed: 48,
    undo_title: "Stop the daily rainfall report",
    undo_how: "Send the season's totals, and tell the gauge readers.",
  },
  Definition {
    level: :yellow,
    title: "Staff a night desk",
    how: "Keep two people at the control room from 8 pm to 8 am, with a working phone and radio.",
    hours_allowed: 6,
    undo_title: "Close the night desk",
    undo_how: "Forward the helpline to the duty officer, and give the night staff their day off.",
  },
  Definition {
    level: :yellow,
    title: "Warn fishing and riverside villages",
    how: "Pass the warning on through village offices, harbours and local radio.",
    hours_allowed: 4,
    undo_title: "Give the villages the all-clear",
    undo_how: "Use every channel that carried the warning.",
  },
  Definition {
    level: :yellow,
    title: "Post lookouts at rivers and dams",
    how: "Read the water level every three hours at each danger point.",
    hours_allowed: 12,
    undo_title: "Recall the lookouts",
    undo_how: "Collect their registers and radios.",
  },
  Definition {
    level: :orange,
    title: "Position rescue boats and crews",
    how: "Move fuelled boats, life jackets and crews to the low-lying wards.",
    hours_allowed: 6,
    undo_title: "Return the boats to their owners",
    undo_how: "Note any damage, and settle the hire charges.",
  },
  Definition {
    level: :orange,
    title: "Stop quarrying and night travel in the hills",
    how: "Issue the order, and have the police set up checkpoints on the ghat roads.",
    hours_allowed: 4,
    undo_title: "Lift the quarrying and travel ban",
    undo_how: "Have the slopes inspected before you withdraw the order.",
  },
  Definition {
    level: :orange,
    title: "Set up pumps in low-lying areas",
    how: "Place diesel pumps at underpasses and hospitals, with two days of fuel.",
    hours_allowed: 12,
    undo_title: "Bring the pumps back",
    undo_how: "Clean and service them before they go into store.",
  },
  Definition {
    level: :red,
    title: "Open the relief camps",
    how: "Stock each camp with water, food and medicines for three days, and name a warden.",
    hours_allowed: 3,
    undo_title: "Close the relief camps",
    undo_how: "See everyone safely home, clean the buildings, and hand back the keys.",
  },
  Definition {
    level: :red,
    title: "Evacuate landslide and flood zones",
    how: "Go door to door, beginning with people who can't leave by themselves.",
    hours_allowed: 6,
    undo_title: "Let evacuated families return",
    undo_how: "Have homes, wells and power lines checked first.",
  },
  Definition {
    level: :red,
    title: "Close schools and colleges",
    how: "Announce it through the education office and local media.",
    hours_allowed: 2,
    undo_title: "Reopen schools and colleges",
    undo_how: "Leave closed any that are still in use as camps.",
  },
]
