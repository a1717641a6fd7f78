// A parallel reactor, which runs several trials at once.
import ./factors { Id }

pub const fewest_vials = 2
pub const most_vials = 96

pub type Vials = Int where fewest_vials <= it <= most_vials

// `shared` has the ids of the factors that are the same in all the vials of a batch.
pub data Reactor { vials: Vials, shared: List<Id> = [] }
