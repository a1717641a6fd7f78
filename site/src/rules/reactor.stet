// A parallel reactor, which runs several trials at once.
import ./factors { Factor, Id }

pub const fewest_vials = 2
pub const most_vials = 96

pub type Vials = Int where fewest_vials <= it <= most_vials

// `shared` has the ids of the factors that are the same in all the vials of a batch.
pub data Reactor { vials: Vials, shared: List<Id> = [] }

pub fn Reactor.shares(self, factors: [Factor], setting: Id) -> Bool {
  factors.any(factor => @shared.has(factor.id) and factor.has(setting))
}

// Returns those of a trial's settings that its whole batch has to have.
pub fn Reactor.shared_in(self, factors: [Factor], settings: [Id]) -> List<Id> {
  claim every factor in factors {
    every setting in factor.settings {
      if @shared.has(factor.id) { result.has(setting.id) == settings.has(setting.id) }
    }
  }

  settings.filter(id => @shares(factors, id))
}
