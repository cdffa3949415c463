// One pair's debate, with all that's stored about it.
import server/store
import ./debate { Attempts, Debate, Move }
import ./refusal { Refusal }
import ./topic { Side, Topic }

// A move that was made. `point` and `attempt` are the latest point and summary just after it.
pub data Turn { side: Side, move: Move, point: Size, attempt: Attempts }

pub type Room {
  pub readonly topic: Topic,
  pub readonly debate: Debate = Debate.new(),
  pub readonly turns_taken: Int = 0,
}

pub Room is store.Row

pub fn Room.new(take topic: Topic) -> Room { Room { topic } }

pub fn Room.play(edit self, side: Side, move: Move) -> Turn fails Refusal {
  @debate.play(side, move)
  @turns_taken += 1
  Turn { side, move, point: @debate.points.size, attempt: @debate.points.last()?.attempts else 0 }
}
