import ../rules/plan { Plan }
import ../rules/sheet { Sheet }
import ../rules/workshop { Workshop }
import ./halcyon
import ./marlowe
import ./pipit
import ./steps { Supply }

data Machine { plan: Plan, supply: Supply }

const machines: List<Machine> = [
  Machine { plan: pipit.plan(), supply: pipit.supply },
  Machine { plan: marlowe.plan(), supply: marlowe.supply },
  Machine { plan: halcyon.plan(), supply: halcyon.supply },
]

pub const plans: List<Plan> = machines.map(machine => machine.plan)

// The supply isn't saved with a sheet, so even the oldest one is given today's.
pub fn supply_for(plan: Plan) -> Supply {
  machines.first_where(it => it.plan.name == plan.name)?.supply else panic("an unknown machine")
}

// The page opens on the machine that's mid-repair, since it has the most to show.
pub fn first_workshop() -> Workshop {
  Workshop([Sheet(pipit.plan()), marlowe.mid_repair(), Sheet(halcyon.plan())], 1)
}
