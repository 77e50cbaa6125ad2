// A character is all that a server needs to run it, so a handover carries nothing else.
import ./grid { Cell, Count, Positive, Tile }
import ./items { Pile }

pub type Step = walk(Tile) | wait(Positive) | pick_up(item: Text)

pub data Route {
  steps: Frozen<List<Step>> = Frozen.of([]),  // Shared, so that a handover doesn't copy them.
  repeats: Bool = false,
  next: Size = 0,
  waited: Count = 0,  // The ticks spent so far on the next step, if that's a wait.
}

// Characters who are joined by attacks, directly or through others, are in one fight.
pub data Attack {
  foe: Text,
  rounds: Count,     // How many are left.
  is_running: Bool,  // Whether the two keep walking their routes as they fight.
}

// An attack that starts once its time has come and the foe is in reach.
pub data Encounter { start: Positive, attack: Attack }

// Of a character's encounters that can start, the one with the lowest rank does.
pub fn Encounter.rank(self) -> (Int, Str, Int, Bool) {
  (@start, @attack.foe, @attack.rounds, @attack.is_running)
}

pub data Character {
  at: Tile,
  health: Count,
  inventory: List<Text> = [],
  route: Route = Route {},
  encounters: List<Encounter> = [],  // Those that haven't started, in any order.
  attack: Attack? = none,
  moved_at: Int = 0,       // The tick at which it stepped onto its tile.
  foothold: Cell? = none,  // The last cell of its own server's that it has walked or waited in.
}

pub fn Character.has_fallen(self) -> Bool { @health == 0 }

pub fn Character.is_free_to_attack(self) -> Bool { not @has_fallen() and @attack is none }

pub spec fn Character.is_due_to_attack(self, foe: Text, now: Int) -> Bool {
  @health > 0
    and @attack is none
    and any encounter in @encounters { encounter.start <= now and encounter.attack.foe == foe }
}

// Returns those whom this character would attack now if they were in reach.
pub fn Character.quarry(self, now: Int) -> List<Text> {
  claim every foe: Text { result.has(foe) == @is_due_to_attack(foe, now) }

  if not @is_free_to_attack() { return [] }
  @encounters.filter(encounter => encounter.start <= now).map(encounter => encounter.attack.foe)
}

// Returns none once the route has ended.
pub fn Route.step(self) -> read Step? { @steps.get(@next) }

pub fn Route.finish_step(edit self) {
  @waited = 0
  @next += 1
  if @repeats and @next == @steps.size { @next = 0 }
}

// Returns the pile that it's about to take from, if its next step is a take.
pub fn Character.wanted_pile(self) -> Pile? {
  if @route.step() is some(:pick_up(name)) { Pile { name, at: @at } } else { none }
}

// Spends one tick on the route. A pickup needs the ground too, so it's left to Holdings.pick_up.
pub fn Character.advance(edit self, now: Int) {
  claim @inventory == old @inventory and @health == old @health and @attack == old @attack
  claim @moved_at == if @at == old @at { old @moved_at } else { now }

  match @route.step() else return {
    :walk(goal) => {
      if @at != goal { @moved_at = now }
      @at = @at.step_toward(goal)
      if @at == goal { @route.finish_step() }
    }
    :pick_up(_) => {}
    :wait(ticks) => {
      @route.waited += 1
      if @route.waited >= ticks { @route.finish_step() }
    }
  }
}
