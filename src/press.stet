// The one press that all connections share.
import shared_state { SharedState }
import ./units { Newtons }

pub type Limit = Newtons where 1 <= it <= 10_000

pub shared port Bench = SharedState<Press>

pub type Press { pub readonly limit: Limit = 10_000 }

pub fn new() -> SharedState<Press> { shared_state.new(Press {}) }

pub fn Press.set_limit(edit self, limit: Limit) { @limit = limit }
