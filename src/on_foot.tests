import ./samples { island_town }
import ./town { Boat }

expect not can_finish_on_foot(island_town(), 50)

test "a round on foot counts if it ends on the last turn, and not after" {
  town = Town { ..island_town(), boats: [Boat("Heron", "CCCCCA"), Boat("Otter", "CCBC")] }
  expect can_finish_on_foot(town, 5) and not can_finish_on_foot(town, 4)
}
