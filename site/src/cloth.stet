// The work in the hoop.
import ./rules/plans
import ./rules/sampler { Sampler }

pub var sampler = example()

// A first visit finds a village already begun, so that there's something to turn over.
fn example() -> Sampler {
  plan = """
    cottage B3 pond C7 lane D3 hedge G6 chapel D2 wheat G3 cottage E5 tree B2 well E3 lane B4
    pond B6 windmill F2 hedge F7 beehive B5 cottage C3 lane D5 tree E1 wheat F3 pond C6 lane C4 D4
    hedge F6 pond B7
    """
  plans.follow(plan) else panic("the example breaks a rule")
}
