// How long a node works on a job that arrives now, in microseconds.
import ./node { Position }
import ./script { Number, Work }

// A cost for every node is kept just once, so that setting it doesn't slow down on a long chain.
pub type Costs {
  pub readonly question: Number = 0,
  read: Number = 0,
  read_at: Map<Position, Number> = Map(),  // the nodes that have been given their own since
}

pub fn Costs.new() -> Costs { Costs {} }

pub fn Costs.of_read(self, position: Position) -> Number { @read_at.get(position) else @read }

pub fn Costs.set(edit self, work: Work, cost: Number) {
  claim @question == if work is :questions { cost } else { old @question }
  claim every position: Position {
    @of_read(position)
      == if work == :reads or work == :reads_at(position) {
        cost
      } else {
        (old self).of_read(position)
      }
  }

  match work {
    :reads => {
      @read = cost
      @read_at = Map()
    }
    :reads_at(position) => @read_at[position] = cost
    :questions => @question = cost
  }
}
