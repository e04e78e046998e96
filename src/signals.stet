// Traffic lights, which follow a fixed cycle.

// Time is counted in ticks, ten to a second.
pub const tick_length = 100ms

// The main road has one phase. The side road, or the people at a crossing, have the other.
pub type Phase = main | cross
pub type Light = green | amber | red

const green_ticks = 90
const amber_ticks = 15
const all_red_ticks = 20
const phase_ticks = green_ticks + amber_ticks + all_red_ticks
pub const cycle_ticks = 2 * phase_ticks

pub fn Phase.light(self, tick: Int) -> Light {
  into_phase = (tick.floor_mod(cycle_ticks) + Int(self) * phase_ticks) % cycle_ticks
  if into_phase < green_ticks { return :green }
  if into_phase < green_ticks + amber_ticks { :amber } else { :red }
}

// One way or the other always has a red light.
claim every tick: Int {
  Phase.main.light(tick) == :red or Phase.cross.light(tick) == :red
}

test "the phases take turns, with a pause in which both are red" {
  expect [0, 89, 90, 105, 249, 250].map(tick => Phase.main.light(tick))
    == [:green, :green, :amber, :red, :red, :green]
  expect [0, 124, 125, 215, 230].map(tick => Phase.cross.light(tick))
    == [:red, :red, :green, :amber, :red]
}
