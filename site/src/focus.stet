// Where the player's attention is sent.
import ./game { Stage }

// Gives the focus to the part that she'd use next at this stage.
pub fn move_for(stage: Stage) {
  Window.focus(match stage {
    :watching | :flying | :landed => "advance"
    :planning => "sky"
    :finished => "score"
  })
}

pub fn scroll_to_map() { Window.scroll_into_view("sky") }
